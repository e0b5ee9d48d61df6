// Strokes that run on at the rim, as a player sees them.
import test_tabs { becomes_true, css, wait }
import ./plane/disk { Point }
import ./player { Player }
import ./rules/estate { Estate }
import ./rules/land { Plot }
import ./rules/layout { Layout }
import ./rules/reign { Reign }

with test_tabs

type Pointer = mouse | finger

// A paused game with the shrine in the middle, and a tool in hand. A finger is on a phone.
fn at_shrine(tool: Str, pointer: Pointer = :mouse) -> Player {
  var player = if pointer == :finger { Player(width: 390, height: 844) } else { Player() }
  player.tab.press("h")
  player.arrive(0)
  player.tab.click(tool)
  player
}

// The point at this part of the disk's radius, straight out from the shrine past the plot.
fn out_past(player: Player, plot: Plot, radius: F64 = 0.9) -> Point {
  player.seen(plot) * (radius / player.seen(plot).length())
}

fn drag_out(player: Player, plot: Plot, pointer: Pointer = :mouse, radius: F64 = 0.9) {
  if pointer == :finger {
    (x, y) = player.pixel(player.seen(plot))
    player.tab.finger_down(css("#land"), x, y)
    (to_x, to_y) = player.pixel(out_past(player, plot, radius: radius))
    player.tab.finger_move(css("#land"), to_x, to_y)
  } else {
    player.hover(plot)
    player.tab.pointer_down()
    player.point(out_past(player, plot, radius: radius))
  }
}

fn built(player: Player) -> List<Plot> { player.changes(Layout.starter()) }

// The signs on the rim turn with any move of the land.
fn view_of(player: Player) -> Text { "{player.tab.bounding_boxes(css(".sign"))}" }

fn with_sacks(layout: Layout, sacks: Size) -> Reign {
  var estate = Estate(layout)
  estate.pay(30)
  estate.earn(sacks)
  Reign { estate }
}

test "a lane runs on to the border, and is one step of Undo" {
  set_time_limit(2m)
  pointer = each(Pointer.all)
  player = at_shrine("Lane", pointer: pointer)
  drag_out(player, 4, pointer: pointer)
  wait(10s)
  row: List<Plot> = [4, 14, 38, 94, 222, 516]
  expect built(player) == row and player.pieces(row).all(piece => piece == :lane)
  expect player.text("#rice") == "24"
  if pointer == :finger { player.tab.finger_up() } else { player.tab.pointer_up() }
  player.tab.click("Undo")
  expect built(player) == [] and player.text("#rice") == "30" and player.tab.is_disabled("Undo")
  player.tab.click("Redo")
  expect built(player) == row and player.text("#rice") == "24"
  player.tab.click("Clear")
  player.click_at(Point {})
  expect built(player) == [4, 14, 38, 222, 516]
}

test "a drag that's let go at once slides nothing" {
  player = at_shrine("Lane")
  before = view_of(player)
  drag_out(player, 4)
  player.tab.pointer_up()
  wait(3s)
  expect built(player) == [4, 14, 38] and view_of(player) == before
}

test "a drag that rests short of the band slides nothing" {
  player = at_shrine("Lane")
  before = view_of(player)
  drag_out(player, 4, radius: 0.7)
  wait(3s)
  player.tab.pointer_up()
  expect built(player) == [4, 14] and view_of(player) == before
}

test "a press in the band that hasn't been dragged slides nothing, even if it trembles" {
  player = at_shrine("Lane")
  before = view_of(player)
  player.hover(38)
  player.tab.pointer_down()
  player.point(player.seen(38, y: 0.1))
  wait(3s)
  player.tab.pointer_up()
  expect built(player) == [38] and view_of(player) == before
}

test "a lane that runs on bridges canals and passes a hamlet" {
  player = at_shrine("Lane")
  var start = Layout.starter()
  start.put(78, :hamlet)
  player.save(with_sacks(start, 18))
  drag_out(player, 3)
  wait(10s)
  player.tab.pointer_up()
  expect player.changes(start) == [3, 11, 31, 185, 431] and player.text("#rice") == "13"
  expect player.pieces([3, 11, 31, 78, 185, 431])
    == [:bridge, :bridge, :lane, :hamlet, :lane, :lane]
  player.tab.click("Undo")
  expect player.layout() == start and player.text("#rice") == "18"
}

test "a hedge that runs on passes paddies and a spring" {
  player = at_shrine("Hedge")
  drag_out(player, 2)
  wait(10s)
  expect built(player) == [24, 62, 346] and player.text("#rice") == "24"
  expect player.pieces([2, 8, 24, 62, 346]) == [:paddy, :paddy, :hedge, :hedge, :hedge]
}

test "a canal stops at the plot that the store can't pay for, and says so once" {
  player = at_shrine("Canal")
  player.save(with_sacks(Layout.starter(), 5))
  drag_out(player, 3)
  var notices = 0, was_showing = false
  for _ in 0..20 {
    wait(500ms)
    showing = player.tab.count(css("*", text: "That takes 2 sacks of rice, and you have 1.")) > 0
    if showing and not was_showing { notices += 1 }
    was_showing = showing
  }

  expect notices == 1 and not was_showing
  expect built(player) == [31, 78] and player.pieces([31, 78]) == [:canal, :canal]
  expect player.text("#rice, #piece, #place") == "1 | Meadow | Ring 5"
}

// Drags a lane out from 4, and waits until the slide has just laid 94.
fn under_way() -> Player {
  player = at_shrine("Lane")
  drag_out(player, 4)
  expect becomes_true(3s, () => player.pieces([94]) == [:lane])
  player
}

test "moving back to the middle stops the slide" {
  player = under_way()
  player.point(Point {})
  stopped = view_of(player)
  wait(5s)
  expect built(player) == [4, 14, 38, 94] and player.text("#rice") == "26"
  expect view_of(player) == stopped
}

test "a notch of the wheel ends a stroke that's running on" {
  player = under_way()
  player.tab.scroll_by(css("#land"), 0.0, 100.0)
  scrolled = view_of(player)
  wait(5s)
  expect built(player) == [4, 14, 38, 94] and player.text("#rice") == "26"
  expect view_of(player) == scrolled
}
