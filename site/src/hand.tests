import test_tabs { css, wait }
import ./colors
import ./interruptions { Interruption, interrupt }
import ./player { Player, all_hedges }
import ./rules/layout { Layout }

with test_tabs

test "a drag with a building moves the view, and lays nothing" {
  var player = Player()
  player.tab.click("Hamlet")
  player.drag([21, 4])
  player.camera.drag(player.seen(21), player.seen(4))
  expect player.layout() == Layout.starter() and player.color(52) == colors.lane
}

test "each use of Enter is undone by itself" {
  player = Player()
  player.tab.click("Clear")
  for plot in [20, 29] {
    player.hover(plot)
    player.tab.press_in(css("#land"), "enter")
  }

  player.tab.click("Undo")
  expect player.pieces([20, 29]) == [:meadow, :lane]
}

test "an interrupted stroke keeps what it laid, and goes no farther" {
  player = Player()
  player.tab.click("Hedge")
  player.drag_finger([4, 14])
  player.tab.cancel_touch()
  player.hover(21)
  expect player.pieces([4, 14, 21]) == [:hedge, :hedge, :meadow] and player.text("#rice") == "26"
}

test "Enter uses the tool on the outlined plot, when that's the one under the mouse" {
  player = Player()
  player.tab.click("Clear")
  player.hover(20)
  player.tab.press_in(css("#land"), "enter")
  expect player.pieces([20, 6, 10]) == [:meadow, :hamlet, :hamlet]
}

test "scrolling with the button held clears nothing, wherever the mouse ends up" {
  player = Player()
  player.tab.click("Clear")
  player.hover(4)
  player.tab.pointer_down()
  player.tab.scroll_by(css("#land"), 0.0, -400.0)
  player.tab.pointer_up()
  expect player.layout() == Layout.starter()
}

test "gliding by a key with the button held clears nothing" {
  player = Player()
  player.tab.click("Clear")

  // This is a meadow, and a glide to the shrine brings the canal to where it was.
  player.hover(28)
  player.tab.pointer_down()
  player.tab.press("h")
  wait(2s)
  player.tab.pointer_up()
  expect player.layout() == Layout.starter()
}

test "a stroke keeps what it did before the view moved, and goes no farther" {
  player = Player()
  player.tab.click("Clear")
  player.hover(3)
  player.tab.pointer_down()
  player.hover(11)
  player.tab.press("up")
  wait(2s)
  player.hover(3)
  player.tab.pointer_up()
  var wanted = Layout.starter()
  wanted.put_all(:meadow, [3, 11])
  expect player.layout() == wanted
}

test "a press during a glide stops it, and works on the plot that was pressed" {
  player = Player()
  player.tab.click("Clear")
  player.hover(1)
  player.tab.press("h")
  player.tab.pointer_down()
  wait(2s)
  player.tab.pointer_up()
  var wanted = Layout.starter()
  wanted.put(1, :meadow)
  expect player.layout() == wanted and player.color(52) == colors.lane
}

test "a click that slips over a side works on the plot that was pressed" {
  player = Player()
  player.tab.click("Clear")
  player.point(player.seen(7, x: -0.98))
  player.tab.pointer_down()
  player.point(player.seen(7, x: -1.02))
  player.tab.pointer_up()
  expect player.layout() == Layout.starter()
  player.tab.pointer_down()
  player.point(player.seen(7, x: -0.98))
  player.tab.pointer_up()
  expect player.pieces([1]) == [:meadow]
}

test "a press that began with Look doesn't become a use of another tool" {
  player = Player()
  player.hover(1)
  player.tab.pointer_down()
  player.tab.press("8")
  player.tab.pointer_up()
  expect player.layout() == Layout.starter()
}

// Sizes the window so that paging down scrolls by 363 pixels, and the disk stays under the mouse.
fn leave_room_to_scroll(player: Player) {
  player.tab.resize(640, 1000)
  player.tab.resize(640, player.tab.bounding_box(css("main")).height.round().to_int_clamped() - 363)
}

test "paging down with Clear held clears nothing that slides under the mouse" {
  player = Player()
  player.tab.click("Clear")
  leave_room_to_scroll(player)
  player.tab.point_at(css("#land"), 290.0, 100.0)
  player.tab.pointer_down()
  player.tab.press("pagedown")
  wait(1s)

  // The page has scrolled by 363 pixels, so the mouse itself moves only ten.
  player.tab.point_at(css("#land"), 280.0, 463.0)
  player.tab.pointer_up()
  expect player.changed_plots() == []
}

test "a stroke doesn't go on behind the guide" {
  player = Player()
  player.tab.click("Clear")
  player.hover(4)
  player.tab.pointer_down()
  player.tab.press("?")
  player.tab.point_at(css("dialog.guide"), 100.0, 100.0)
  player.tab.pointer_up()
  expect player.changed_plots() == []
}

test "once anything has moved or hidden the land, a press does nothing more, even if it's put back" {
  set_time_limit(3m)
  interruption = each(Interruption.all)
  player = Player()
  player.load(all_hedges())
  player.tab.click("Clear")
  leave_room_to_scroll(player)
  player.hover(6)
  player.tab.pointer_down()
  player.hover(10)
  interrupt(player, interruption)
  put_back(player, interruption)
  player.hover(2)
  player.tab.pointer_up()
  expect player.changes(all_hedges()) == [6, 10]
}

// The mouse moves once before the land is back where it was.
fn put_back(player: Player, interruption: Interruption) {
  if interruption == :page_down {
    wait(1s)
    player.hover(0)
    player.tab.press("pageup")
    wait(1s)
  } else if interruption == :resize {
    player.hover(0)
    leave_room_to_scroll(player)
  }
}

test "Space uses the tool as Enter does, and leaves the land where it is" {
  player = Player.at_shrine()
  before = player.view()
  player.tab.press("4")
  player.hover(4)
  player.tab.press("space")
  wait(1s)
  expect player.changed_plots() == [4] and player.pieces([4]) == [:lane]
  expect player.text("#rice") == "29" and player.view() == before
}

test "a press that the view has ended is idle, but one that a new tool has ended moves the view" {
  (key, moves_view) = each(("up", false), ("7", true))
  player = Player.at_shrine()
  player.tab.click("Lane")
  player.hover(4)
  player.tab.pointer_down()
  player.hover(14)
  player.tab.press(key)
  wait(2s)
  before = player.view()
  player.hover(0)
  expect (player.view() != before) == moves_view and player.changed_plots() == [4, 14]
}
