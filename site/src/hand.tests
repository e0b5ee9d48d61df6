import random
import test_tabs { css, wait }
import ./colors
import ./interruptions { Interruption, interrupt }
import ./plane/disk { Point }
import ./plane/sight
import ./player { Player, all_hedges }
import ./rules/land { Plot }
import ./rules/layout { Layout, Piece, is_spring }

with test_tabs

test "a click lays a piece, which is paid for, drawn, and still there after a reload" {
  player = Player()
  player.tab.click("Canal")
  player.click(4)
  expect player.text("#rice") == "28" and player.color(4) == colors.water
  player.tab.reload()
  expect player.text("#rice") == "28" and player.color(4) == colors.water
}

test "each tool lays the piece that it's named for, at the price on its button" {
  set_time_limit(2m)
  player = Player()
  for piece in [Piece.paddy, :canal, :lane, :hamlet, :granary, :hedge] {
    player.tab.click(piece.label)
    player.click(4)
    expect player.pieces([4]) == [piece] and player.text("#rice") == "{30 - piece.cost}"
    expect player.text("[aria-pressed=true] .cost") == "{piece.cost}"
    player.tab.click("Undo")
  }
}

test "a drag with a building moves the view, and lays nothing" {
  var player = Player()
  player.tab.click("Hamlet")
  player.drag([21, 4])
  player.camera.drag(player.seen(21), player.seen(4))
  expect player.layout() == Layout.starter() and player.color(52) == colors.lane
}

test "a stroke lays what it can afford, and says that the rice ran out" {
  player = Player()
  player.tab.click("Granary")
  player.click(21)
  player.tab.click("Paddy")
  player.drag([7, 15, 4])
  expect player.pieces([7, 15, 4]) == [:paddy, :meadow, :meadow]
  expect player.tab.is_visible("That takes 3 sacks of rice, and you have 2.")
  expect player.tab.count(css(".toast")) == 1
}

test "each use of Enter is undone by itself" {
  player = Player()
  player.tab.click("Clear")
  for plot in [20, 29] {
    player.hover(plot)
    player.tab.press_in(css("#land"), "enter")
  }

  player.tab.click("Undo")
  expect player.pieces([20, 29]) == [:meadow, :lane]
}

test "a drag lays an unbroken lane round what's in the way, and is undone in one step" {
  set_time_limit(2m)
  player = Player()
  player.tab.press("4")
  player.drag([21, 6, 10, 30])
  expect player.pieces([21, 6, 10, 30]) == [:lane, :hamlet, :hamlet, :lane]
  player.drag([15, 16])
  expect player.pieces([15, 4, 16]) == [:lane, :lane, :lane] and player.text("#rice") == "25"
  player.tab.click("Undo")
  expect player.pieces([21, 15, 4, 16]) == [:lane, :meadow, :meadow, :meadow]
  player.tab.press("ctrl+z")
  expect player.layout() == Layout.starter() and player.tab.is_disabled("Undo")
  player.tab.click("Redo")
  expect player.pieces([21, 30, 4]) == [:lane, :lane, :meadow] and player.text("#rice") == "28"
}

test "a stroke that's flung to the rim stops where the plots get too small" {
  player = Player()
  player.tab.click("Lane")
  player.drag([4, 38])
  expect player.pieces([4, 14, 38]) == [:lane, :lane, :meadow]
}

test "each refusal is explained, and costs nothing" {
  player = Player()
  player.tab.click("Granary")
  player.click(0)
  expect player.tab.is_visible("Nothing can be built on a spring.")
  player.click(1)
  expect player.tab.is_visible("There's a paddy there. Clear it first.")
  player.click(4)
  player.click(21)
  expect player.tab.is_visible("That takes 25 sacks of rice, and you have 5.")
  expect player.text("#rice") == "5" and player.pieces([1, 4, 21]) == [:paddy, :granary, :meadow]
}

test "clearing gives the rice back once" {
  player = Player()
  player.tab.click("Clear")
  player.click(6)
  player.click(6)
  expect player.text("#rice") == "42"
  player.tab.click("Undo")
  expect player.layout() == Layout.starter()
}

test "a click on a plot that's too small to aim at glides there and lays nothing" {
  var player = Player()
  player.tab.click("Lane")
  player.click(81)
  player.arrive(81)
  expect player.layout() == Layout.starter()
  player.click(81)
  expect player.pieces([81]) == [:lane]
}

test "a right click glides and lays nothing" {
  var player = Player()
  player.tab.click("Clear")
  player.hover(52)
  player.tab.right_click(css("#land"))
  player.arrive(52)
  expect player.layout() == Layout.starter() and player.color(52) == colors.lane
}

test "two fingers move the view and lay nothing" {
  player = Player()
  player.tab.click("Clear")
  (first, second) = (Point { x: -0.15 }, Point { x: 0.15 })
  player.put_finger(first)
  player.put_finger(second, finger: 2)
  player.move_finger(player.shifted(first, up: 170.0))
  player.move_finger(player.shifted(second, up: 170.0), finger: 2)
  player.tab.finger_up()
  player.tab.finger_up(finger: 2)
  expect player.layout() == Layout.starter() and player.text("#place") == "Ring 0"
}

test "an interrupted stroke keeps what it laid, and goes no farther" {
  player = Player()
  player.tab.click("Hedge")
  player.drag_finger([4, 14])
  player.tab.cancel_touch()
  player.hover(21)
  expect player.pieces([4, 14, 21]) == [:hedge, :hedge, :meadow] and player.text("#rice") == "26"
}

test "the keyboard alone can build, even before a glide has ended" {
  player = Player()
  for key in ["4", "h", "right", "down", "enter"] { player.tab.press(key) }
  expect player.text("#rice") == "29"
}

test "moving the view in every way loses nothing that was built" {
  set_time_limit(2m)
  player = Player()
  player.tab.click("Hedge")
  player.drag([4, 14])
  built = player.layout()
  player.tab.click("Look")
  for _ in 0..8 { player.drag([126, 0]) }
  player.click(6)
  player.tab.scroll_by(css("#land"), 300.0, -200.0)
  for key in ["left", "up", "enter", "h"] { player.tab.press(key) }
  wait(2s)
  expect player.layout() == built and player.text("#place") == "Ring 0"
}

test "two tabs build on one estate, and neither can undo the other's work" {
  set_time_limit(2m)
  (first, second) = (Player(), Player())
  first.tab.click("Lane")
  second.tab.click("Hedge")
  first.click(4)
  second.click(21)
  expect first.pieces([4, 21]) == [:lane, :hedge] and first.text("#rice") == "27"
  expect first.tab.is_disabled("Undo") and second.tab.is_enabled("Undo")
}

test "rice that comes in to another tab leaves this one's Undo alone" {
  set_time_limit(2m)
  (first, second) = (Player(), Player())
  first.tab.click("Lane")
  first.click(4)
  second.tab.click("Resume")
  wait(4500ms)
  expect first.text("#rice") == "33"
  first.tab.click("Undo")
  expect first.layout() == Layout.starter() and second.text("#rice") == "34"
}

test "play goes on when the browser's storage is full" {
  player = Player()
  player.tab.set_storage_full(true)
  player.tab.click("Canal")
  player.click(14)
  player.click(4)
  expect player.text("#rice") == "26" and player.color(4) == colors.water
}

test "Enter uses the tool on the outlined plot, when that's the one under the mouse" {
  player = Player()
  player.tab.click("Clear")
  player.hover(20)
  player.tab.press_in(css("#land"), "enter")
  expect player.pieces([20, 6, 10]) == [:meadow, :hamlet, :hamlet]
}

test "nothing can be built in the wilds" {
  player = Player()
  for key in ["4", "h", "up", "up", "up", "up", "up", "up", "up", "enter"] { player.tab.press(key) }
  expect player.tab.is_visible("Your land ends six steps from the shrine.")
  expect player.layout() == Layout.starter()
}

test "a damaged save starts a new game, and says so" {
  player = Player()
  player.save_text(`{"estate":{"layout":{"pieces":[]},"earned":5}}`)
  player.tab.reload()
  expect player.tab.is_visible("Your saved game couldn't be read, so this is a new one.")
  expect player.text("#rice") == "30"
}

test "scrolling with the button held clears nothing, wherever the mouse ends up" {
  player = Player()
  player.tab.click("Clear")
  player.hover(4)
  player.tab.pointer_down()
  player.tab.scroll_by(css("#land"), 0.0, -400.0)
  player.tab.pointer_up()
  expect player.layout() == Layout.starter()
}

test "gliding by a key with the button held clears nothing" {
  player = Player()
  player.tab.click("Clear")

  // This is a meadow, and a glide to the shrine brings the canal to where it was.
  player.hover(28)
  player.tab.pointer_down()
  player.tab.press("h")
  wait(2s)
  player.tab.pointer_up()
  expect player.layout() == Layout.starter()
}

test "a stroke keeps what it did before the view moved, and goes no farther" {
  player = Player()
  player.tab.click("Clear")
  player.hover(3)
  player.tab.pointer_down()
  player.hover(11)
  player.tab.press("up")
  wait(2s)
  player.hover(3)
  player.tab.pointer_up()
  var wanted = Layout.starter()
  wanted.put_all(:meadow, [3, 11])
  expect player.layout() == wanted
}

test "a press during a glide stops it, and works on the plot that was pressed" {
  player = Player()
  player.tab.click("Clear")
  player.hover(1)
  player.tab.press("h")
  player.tab.pointer_down()
  wait(2s)
  player.tab.pointer_up()
  var wanted = Layout.starter()
  wanted.put(1, :meadow)
  expect player.layout() == wanted and player.color(52) == colors.lane
}

test "a click that slips over a side works on the plot that was pressed" {
  player = Player()
  player.tab.click("Clear")
  player.point(player.seen(7, x: -0.98))
  player.tab.pointer_down()
  player.point(player.seen(7, x: -1.02))
  player.tab.pointer_up()
  expect player.layout() == Layout.starter()
  player.tab.pointer_down()
  player.point(player.seen(7, x: -0.98))
  player.tab.pointer_up()
  expect player.pieces([1]) == [:meadow]
}

test "a press that began with Look doesn't become a use of another tool" {
  player = Player()
  player.hover(1)
  player.tab.pointer_down()
  player.tab.press("8")
  player.tab.pointer_up()
  expect player.layout() == Layout.starter()
}

test "a double click near the rim clears nothing" {
  player = Player()
  player.load(all_hedges())
  player.tab.set_frame_rate(20)
  player.tab.click("Clear")
  player.click(45)
  wait(150ms)
  player.click(45)
  expect player.changes(all_hedges()) == []
}

test "a spot near the rim that glided once glides again, whatever has come under it" {
  set_time_limit(2m)
  var player = Player()
  player.load(all_hedges())
  player.click(126)
  player.arrive(126)
  player.tab.click("Clear")
  for _ in 0..2 {
    player.click_at(Point { x: -0.4437, y: -0.8556 })
    wait(2s)
  }

  expect player.changes(all_hedges()) == []
}

test "quick clicks that glide in from the wilds clear nothing once they're over the land" {
  set_time_limit(2m)
  player = Player()
  player.load(all_hedges())
  for _ in 0..5 { player.tab.scroll_by(css("#land"), 0.0, -400.0) }
  player.tab.click("Clear")
  player.point(Point { y: -0.4 })
  expect player.text("#place") == "Beyond the border"
  for _ in 0..5 {
    player.click_at(Point { y: -0.4 })
    wait(400ms)
  }

  expect player.changes(all_hedges()) == [] and player.text("#place") != "Beyond the border"
}

test "a quick sweep with Clear takes the lane that it ends on, and not the one beside it" {
  player = Player()
  player.tab.click("Clear")
  player.drag([179, 74])
  expect player.changed_plots() == [74]
}

test "a stroke works on the plots that the pointer crosses, however fast it goes" {
  set_time_limit(3m)
  player = Player()
  player.load(all_hedges())
  player.tab.click("Clear")
  var luck = random.new(1)
  for _ in 0..12 {
    from = Point.polar(0.6 + 0.35 * luck.float(), 6.3 * luck.float())
    to = Point.polar(0.6 + 0.35 * luck.float(), 6.3 * luck.float())
    if sight.plot_at(player.camera, from) is none { continue }
    player.point(from)
    player.tab.pointer_down()
    player.point(to)
    player.tab.pointer_up()
    cleared = player.changes(all_hedges())

    // Three tracks side by side allow for a pixel's doubt at a side or a corner.
    aside = Point { x: from.y - to.y, y: to.x - from.x }.limited_to(0.005)
    tracks = [Point {}, aside, -aside].map(shift => plots_crossed(player, from + shift, to + shift))
    expect cleared.filter(plot => not tracks.any(track => track.has(plot))) == []
    expect tracks[0].filter(plot => tracks.all(it => it.has(plot)) and not cleared.has(plot)) == []
    player.tab.click("Undo")
  }
}

fn plots_crossed(player: Player, from: Point, to: Point) -> List<Plot> {
  spots = List.filled_by(2001, at => from + (to - from) * (F64(at) / 2000.0))
  found = Set.of(spots.filter_map(seen => sight.plot_at(player.camera, seen)))
  land.plots.filter(plot => found.has(plot) and not is_spring(plot))
}

// Sizes the window so that paging down scrolls by 363 pixels, and the disk stays under the mouse.
fn leave_room_to_scroll(player: Player) {
  player.tab.resize(640, 1000)
  player.tab.resize(640, player.tab.bounding_box(css("main")).height.round().to_int_clamped() - 363)
}

test "paging down with Clear held clears nothing that slides under the mouse" {
  player = Player()
  player.tab.click("Clear")
  leave_room_to_scroll(player)
  player.tab.point_at(css("#land"), 290.0, 100.0)
  player.tab.pointer_down()
  player.tab.press("pagedown")
  wait(1s)

  // The page has scrolled by 363 pixels, so the mouse itself moves only ten.
  player.tab.point_at(css("#land"), 280.0, 463.0)
  player.tab.pointer_up()
  expect player.changed_plots() == []
}

test "a stroke doesn't go on behind the guide" {
  player = Player()
  player.tab.click("Clear")
  player.hover(4)
  player.tab.pointer_down()
  player.tab.press("?")
  player.tab.point_at(css("dialog.guide"), 100.0, 100.0)
  player.tab.pointer_up()
  expect player.changed_plots() == []
}

test "once anything has moved or hidden the land, a press does nothing more, even if it's put back" {
  set_time_limit(3m)
  interruption = each(Interruption.all)
  player = Player()
  player.load(all_hedges())
  player.tab.click("Clear")
  leave_room_to_scroll(player)
  player.hover(6)
  player.tab.pointer_down()
  player.hover(10)
  interrupt(player, interruption)
  put_back(player, interruption)
  player.hover(2)
  player.tab.pointer_up()
  expect player.changes(all_hedges()) == [6, 10]
}

// The mouse moves once before the land is back where it was.
fn put_back(player: Player, interruption: Interruption) {
  if interruption == :page_down {
    wait(1s)
    player.hover(0)
    player.tab.press("pageup")
    wait(1s)
  } else if interruption == :resize {
    player.hover(0)
    leave_room_to_scroll(player)
  }
}

test "the tool works again half a second after a click that glided" {
  (pause, cleared) = each((450ms, 0), (550ms, 1))
  player = Player()
  player.load(all_hedges())
  player.tab.click("Clear")
  player.click(45)
  wait(pause)
  player.click_at(Point {})
  expect player.changes(all_hedges()).size == cleared
}

test "Space uses the tool as Enter does, and leaves the land where it is" {
  player = Player.at_shrine()
  before = player.view()
  player.tab.press("4")
  player.hover(4)
  player.tab.press("space")
  wait(1s)
  expect player.changed_plots() == [4] and player.pieces([4]) == [:lane]
  expect player.text("#rice") == "29" and player.view() == before
}

test "laying a piece on its own kind says nothing, costs nothing and is no step of Undo" {
  player = Player.at_shrine()
  player.tab.click("Lane")
  for plot in [4, 4, 20] { player.click(plot) }
  expect player.tab.count(css(".toast")) == 0 and player.text("#rice") == "29"
  player.tab.click("Undo")
  expect player.changed_plots() == [] and player.text("#rice") == "30"
}

test "a press that the view has ended is idle, but one that a new tool has ended moves the view" {
  (key, moves_view) = each(("up", false), ("7", true))
  player = Player.at_shrine()
  player.tab.click("Lane")
  player.hover(4)
  player.tab.pointer_down()
  player.hover(14)
  player.tab.press(key)
  wait(2s)
  before = player.view()
  player.hover(0)
  expect (player.view() != before) == moves_view and player.changed_plots() == [4, 14]
}
