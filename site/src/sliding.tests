// Strokes that run on at the rim, as a player sees them.
import random
import test_tabs { becomes_true, css, wait }
import ./interruptions { Interruption, interrupt }
import ./plane/disk { Point }
import ./plane/placing
import ./plane/sight
import ./player { Player, all_hedges }
import ./rules/land { Plot }
import ./rules/layout { Layout, is_spring }
import ./rules/samples { game_on }

with test_tabs

type Pointer = mouse | finger

// A paused game with the shrine in the middle, and a tool in hand. A finger is on a phone.
fn holding(tool: Str, pointer: Pointer = :mouse) -> Player {
  (width, height) = if pointer == :finger { (390, 844) } else { (1280, 800) }
  player = Player.at_shrine(width: width, height: height)
  player.tab.click(tool)
  player
}

// The point at this part of the disk's radius, straight out from the shrine past the plot.
fn out_past(player: Player, plot: Plot, radius: F64 = 0.9) -> Point {
  player.seen(plot) * (radius / player.seen(plot).length())
}

fn drag_out(player: Player, plot: Plot, pointer: Pointer = :mouse, radius: F64 = 0.9) {
  if pointer == :finger {
    player.put_finger(player.seen(plot))
    player.move_finger(out_past(player, plot, radius: radius))
  } else {
    player.hover(plot)
    player.tab.pointer_down()
    player.point(out_past(player, plot, radius: radius))
  }
}

test "a lane runs on to the border, and is one step of Undo" {
  set_time_limit(2m)
  pointer = each(Pointer.all)
  player = holding("Lane", pointer: pointer)
  drag_out(player, 4, pointer: pointer)
  wait(10s)
  row: List<Plot> = [4, 14, 38, 94, 222, 516]
  expect player.changed_plots() == row and player.pieces(row).all(piece => piece == :lane)
  expect player.text("#rice") == "24"
  if pointer == :finger { player.tab.finger_up() } else { player.tab.pointer_up() }
  player.tab.click("Undo")
  expect player.changed_plots() == []
    and player.text("#rice") == "30"
    and player.tab.is_disabled("Undo")
  player.tab.click("Redo")
  expect player.changed_plots() == row and player.text("#rice") == "24"
  player.tab.click("Clear")
  player.click_at(Point {})
  expect player.changed_plots() == [4, 14, 38, 222, 516]
}

test "a drag that's let go at once slides nothing" {
  player = holding("Lane")
  before = player.view()
  drag_out(player, 4)
  player.tab.pointer_up()
  wait(3s)
  expect player.changed_plots() == [4, 14, 38] and player.view() == before
}

test "a drag that rests short of the band slides nothing" {
  player = holding("Lane")
  before = player.view()
  drag_out(player, 4, radius: 0.7)
  wait(3s)
  player.tab.pointer_up()
  expect player.changed_plots() == [4, 14] and player.view() == before
}

test "a press in the band that hasn't been dragged slides nothing, even if it trembles" {
  player = holding("Lane")
  before = player.view()
  player.hover(38)
  player.tab.pointer_down()
  player.point(player.seen(38, y: 0.1))
  wait(3s)
  player.tab.pointer_up()
  expect player.changed_plots() == [38] and player.view() == before
}

test "a lane that runs on bridges canals and passes a hamlet" {
  player = holding("Lane")
  var start = Layout.starter()
  start.put(78, :hamlet)
  player.save(game_on(start, 18))
  drag_out(player, 3)
  wait(10s)
  player.tab.pointer_up()
  expect player.changes(start) == [3, 11, 31, 185, 431] and player.text("#rice") == "13"
  expect player.pieces([3, 11, 31, 78, 185, 431])
    == [:bridge, :bridge, :lane, :hamlet, :lane, :lane]
  player.tab.click("Undo")
  expect player.layout() == start and player.text("#rice") == "18"
}

test "a hedge that runs on passes paddies and a spring" {
  player = holding("Hedge")
  drag_out(player, 2)
  wait(10s)
  expect player.changed_plots() == [24, 62, 346] and player.text("#rice") == "24"
  expect player.pieces([2, 8, 24, 62, 346]) == [:paddy, :paddy, :hedge, :hedge, :hedge]
}

test "a canal stops at the plot that the store can't pay for, and says so once" {
  player = holding("Canal")
  player.save(game_on(Layout.starter(), 5))
  drag_out(player, 3)
  wait(3s)
  expect player.tab.count(css(".toast")) == 1
  expect player.tab.is_visible("That takes 2 sacks of rice, and you have 1.")
  wait(3s)
  for _ in 0..2 {
    wait(2s)
    expect player.tab.count(css(".toast")) == 0
  }

  expect player.changed_plots() == [31, 78] and player.pieces([31, 78]) == [:canal, :canal]
  expect player.text("#rice, #piece, #place") == "1 | Meadow | Ring 5"
}

// Drags a lane out from 4, and waits until the slide has just laid 94.
fn under_way() -> Player {
  player = holding("Lane")
  drag_out(player, 4)
  expect becomes_true(3s, () => player.pieces([94]) == [:lane])
  player
}

test "moving back to the middle stops the slide" {
  player = under_way()
  player.point(Point {})
  stopped = player.view()
  wait(5s)
  expect player.changed_plots() == [4, 14, 38, 94] and player.text("#rice") == "26"
  expect player.view() == stopped
}

test "a notch of the wheel ends a stroke that's running on" {
  player = under_way()
  player.tab.scroll_by(css("#land"), 0.0, 100.0)
  scrolled = player.view()
  wait(5s)
  expect player.changed_plots() == [4, 14, 38, 94] and player.text("#rice") == "26"
  expect player.view() == scrolled
}

test "a slide begins after half a second of trembling, and goes a step a second" {
  set_time_limit(2m)
  player = holding("Lane")
  player.tab.set_frame_rate(each(10, 30))
  before = player.view()
  drag_out(player, 4)
  for shake in [3.0, -3.0, 3.0, 0.0] {
    wait(120ms)
    player.point(player.shifted(out_past(player, 4), right: shake, up: -shake))
  }

  expect player.view() == before

  // The pointer is 2.77 steps out, so 94 comes after 0.73 of a step, and 222 a step later.
  for (pause, count) in [(650ms, 3), (250ms, 4), (750ms, 4), (250ms, 5)] {
    wait(pause)
    expect player.changed_plots().size == count
  }
}

test "a pointer that keeps moving in the band slides nothing" {
  player = holding("Lane")
  before = player.view()
  drag_out(player, 4)
  for at in 0..8 {
    wait(400ms)
    player.point(out_past(player, 4, radius: if at % 2 == 0 { 0.85 } else { 0.9 }))
  }

  expect player.view() == before
}

type Stop = lift | too_small | across_the_middle | inside_the_band

test "a slide stops when the pointer lifts or leaves the band, until it rests there again" {
  set_time_limit(2m)
  stop = each(Stop.all)
  player = under_way()
  match stop {
    :lift => player.tab.pointer_up()
    :too_small => player.point(out_past(player, 4, radius: 0.98))
    :across_the_middle => player.point(-out_past(player, 4))
    :inside_the_band => player.point(out_past(player, 4, radius: 0.79))
  }

  stopped = player.view()
  wait(if stop == :across_the_middle { 450ms } else { 2s })
  expect player.view() == stopped
  player.point(out_past(player, 4, radius: 0.81))
  wait(450ms)
  expect player.view() == stopped
  wait(6s)
  expect player.changed_plots().has(516) == (stop != :lift)
}

test "resting again slides nothing at the wilds, or while the store is still short" {
  set_time_limit(2m)
  sacks: Size = each(4, 30)
  player = holding("Lane")
  player.save(game_on(Layout.starter(), sacks))
  drag_out(player, 4)
  wait(6s)
  stopped = player.view()
  player.point(out_past(player, 4, radius: 0.93))
  wait(2s)
  expect player.view() == stopped and player.tab.count(css(".toast")) == 0
  expect player.text("#piece, #place")
    == if sacks == 4 { "Meadow | Ring 5" } else { "The wilds | Beyond the border" }
}

test "once there's rice, a stroke that ran short goes on when it rests again" {
  player = holding("Canal")
  player.save(game_on(Layout.starter(), 5))
  drag_out(player, 3)
  wait(4s)
  player.earn_in_another_tab(10)
  wait(2s)
  expect player.changed_plots() == [31, 78]
  player.point(out_past(player, 3, radius: 0.91))
  wait(3s)
  expect player.changed_plots() == [31, 78, 185, 431] and player.text("#rice") == "7"
  player.tab.press("ctrl+z")
  wait(1s)
  expect player.changed_plots() == [] and player.text("#rice") == "15"
}

test "a stroke runs on while the carriers walk" {
  player = holding("Lane")
  player.tab.click("Resume")
  drag_out(player, 4)
  wait(5s)
  expect player.changed_plots() == [4, 14, 38, 94, 222, 516] and player.text("#rice") == "28"
}

test "Clear that slips and is held near the rim takes only the plot that was pressed" {
  player = holding("Clear")
  before = player.view()
  player.hover(20)
  player.tab.pointer_down()
  player.point(player.shifted(player.seen(20), right: 6.0))
  player.hover(20)
  wait(3s)
  expect player.changed_plots() == [20] and player.text("#rice") == "31" and player.view() == before
}

test "Clear doesn't run on, by mouse or finger" {
  set_time_limit(2m)
  pointer = each(Pointer.all)
  player = holding("Clear", pointer: pointer)
  player.load(all_hedges())
  before = player.view()
  drag_out(player, 4, pointer: pointer)
  wait(10s)
  expect player.changes(all_hedges()) == [4, 14, 38]
  expect player.text("#rice") == "36" and player.view() == before
}

test "a drag with Look or a building doesn't run on" {
  player = holding(each("Look", "Hamlet"))
  drag_out(player, 4)
  dragged = player.view()
  wait(2s)
  expect player.view() == dragged and player.changed_plots() == []
}

test "whatever ends a stroke ends its slide, and resting again doesn't bring it back" {
  set_time_limit(3m)
  interruption = each(Interruption.all)
  player = Player.at_shrine(width: 640, height: 900)
  player.tab.click("Lane")
  drag_out(player, 4)
  expect becomes_true(3s, () => player.pieces([94]) == [:lane])
  interrupt(player, interruption)
  wait(2s)
  if interruption == :page_down { player.tab.press("pageup") }
  player.tab.resize(640, 900)
  wait(1s)
  player.point(out_past(player, 4, radius: 0.85))
  wait(2s)
  expect player.changed_plots() == [4, 14, 38, 94]
}

test "a second finger ends a slide, and takes the stroke back only within half a second" {
  set_time_limit(2m)
  (gap, left) = each((400ms, 0), (1700ms, 4))
  player = holding("Lane", pointer: :finger)
  drag_out(player, 4, pointer: :finger)
  wait(gap)
  player.put_finger(Point {}, finger: 2)
  stopped = player.view()
  wait(3s)
  expect player.changed_plots().size == left and player.view() == stopped
  player.tab.press("ctrl+z")
  expect player.changed_plots() == []
}

// The test slides a camera of its own by the clock. The page's may be a frame behind that.
test "a steered stroke works on just the plots that came under its pointer" {
  set_time_limit(3m)
  var luck = random.new(each(1..=4)), player = holding("Lane")
  player.load(Layout.empty())
  player.tab.set_frame_rate(20)
  var angle = 6.3 * luck.float(), crossed = Set<Plot>(), near = Set<Plot>()
  player.point(Point.polar(0.78, angle))
  player.tab.pointer_down()
  player.point(Point.polar(0.82, angle))
  for part in 0..=40 {
    note(player, Point.polar(0.78 + 0.001 * F64(part), angle), edit crossed, edit near)
  }

  wait(500ms)
  for _ in 0..6 {
    wait(400ms)
    for _ in 0..100 {
      player.camera.drag(Point.polar(disk.radius_at(0.004 * placing.step_length), angle), Point {})
      note(player, Point.polar(0.82, angle), edit crossed, edit near)
    }

    turn = 0.3 * (luck.float() - 0.5)
    for part in 1..=100 {
      note(player, Point.polar(0.82, angle + turn * F64(part) / 100.0), edit crossed, edit near)
    }

    angle += turn
    player.point(Point.polar(0.82, angle))
  }

  player.tab.pointer_up()
  laid = player.changes(Layout.empty())
  expect laid.size >= 3 and laid.filter(plot => not near.has(plot)) == []
  expect land.plots.filter(plot => crossed.has(plot) and not laid.has(plot)) == []
  player.tab.click("Undo")
  expect player.layout() == Layout.empty()
}

// A plot is surely crossed if it's all round the pointer, and near if it's anywhere round it.
fn note(player: Player, seen: Point, edit crossed: Set<Plot>, edit near: Set<Plot>) {
  round = List.filled_by(8, at => seen + Point.polar(0.012, 0.785 * F64(at)))
  found = Set.of(round.filter_map(spot => sight.plot_at(player.camera, spot)))
  for plot in found {
    near.add(plot)
    if found.size == 1 and not is_spring(plot) { crossed.add(plot) }
  }
}

test "a key that leaves the view alone doesn't stop a slide, or cut its step of Undo in two" {
  set_time_limit(2m)
  player = under_way()
  player.tab.press(each("enter", "tab", "p"))
  wait(4s)
  player.tab.pointer_up()
  expect player.changed_plots() == [4, 14, 38, 94, 222, 516]
  player.tab.click("Undo")
  expect player.changed_plots() == []
}

test "a slide doesn't go on by itself when its tab comes back into sight" {
  player = under_way()
  player.tab.hide()
  wait(2s)
  player.tab.show()
  wait(3s)
  expect player.changed_plots() == [4, 14, 38, 94]
}

// A slide measures the disk for itself, and has to agree with the events to the pixel.
test "a stroke runs on wherever the disk lies, and with reduced motion" {
  set_time_limit(2m)
  (width, height, ratio) = each((1023, 701, 1.25), (845, 391, 2.625), (361, 741, 1.5))
  var player = Player(width: width, height: height, pixel_ratio: ratio)
  player.tab.set_reduced_motion(true)
  player.center_on_shrine()
  player.tab.click("Lane")
  drag_out(player, 4)
  wait(2s)
  player.point(out_past(player, 4, radius: 0.85))
  wait(4s)
  expect player.changed_plots() == [4, 14, 38, 94, 222, 516]
}
