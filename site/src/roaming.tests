import test_tabs { css, wait }
import ./colors
import ./plane/disk { Point }
import ./player { Player, all_hedges }
import ./rules/layout { Layout }

with test_tabs

test "a click glides a plot to the middle, and the button glides back to the shrine" {
  set_time_limit(2m)
  var player = Player()
  player.click(52)
  player.arrive(52)
  player.tab.hover(css("h1"))
  expect player.text("#place") == "Ring 4" and player.color(52) == colors.lane
  player.tab.click("Glide to the shrine")
  player.arrive(0)
  expect player.text("#place") == "Ring 0" and player.color(3) == colors.water
}

test "the ground follows a drag, and stays put when the mouse is let go" {
  var player = Player()
  (from, to) = (player.seen(52), Point { x: 0.3, y: -0.2 })
  player.point(from)
  player.tab.pointer_down()
  player.point(to)
  player.tab.pointer_up()
  player.camera.drag(from, to)
  player.hover(126)
  expect player.text("#place") == "Ring 5" and player.color(52) == colors.lane
}

test "scrolling down moves the view down, toward the shrine" {
  player = Player()
  player.tab.scroll_by(css("#land"), 0.0, 170.0)
  player.tab.hover(css("h1"))
  expect player.text("#place") == "Ring 0"
}

test "a click on a plot that's too small to aim at glides there and lays nothing" {
  var player = Player()
  player.tab.click("Lane")
  player.click(81)
  player.arrive(81)
  expect player.layout() == Layout.starter()
  player.click(81)
  expect player.pieces([81]) == [:lane]
}

test "a right click glides and lays nothing" {
  var player = Player()
  player.tab.click("Clear")
  player.hover(52)
  player.tab.right_click(css("#land"))
  player.arrive(52)
  expect player.layout() == Layout.starter() and player.color(52) == colors.lane
}

test "moving the view in every way loses nothing that was built" {
  set_time_limit(2m)
  player = Player()
  player.tab.click("Hedge")
  player.drag([4, 14])
  built = player.layout()
  player.tab.click("Look")
  for _ in 0..8 { player.drag([126, 0]) }
  player.click(6)
  player.tab.scroll_by(css("#land"), 300.0, -200.0)
  for key in ["left", "up", "enter", "h"] { player.tab.press(key) }
  wait(2s)
  expect player.layout() == built and player.text("#place") == "Ring 0"
}

test "a double click near the rim clears nothing" {
  player = Player()
  player.load(all_hedges())
  player.tab.set_frame_rate(20)
  player.tab.click("Clear")
  player.click(45)
  wait(150ms)
  player.click(45)
  expect player.changes(all_hedges()) == []
}

test "a spot near the rim that glided once glides again, whatever has come under it" {
  set_time_limit(2m)
  var player = Player()
  player.load(all_hedges())
  player.click(126)
  player.arrive(126)
  player.tab.click("Clear")
  for _ in 0..2 {
    player.click_at(Point { x: -0.4437, y: -0.8556 })
    wait(2s)
  }

  expect player.changes(all_hedges()) == []
}

test "quick clicks that glide in from the wilds clear nothing once they're over the land" {
  set_time_limit(2m)
  player = Player()
  player.load(all_hedges())
  for _ in 0..5 { player.tab.scroll_by(css("#land"), 0.0, -400.0) }
  player.tab.click("Clear")
  player.point(Point { y: -0.4 })
  expect player.text("#place") == "Beyond the border"
  for _ in 0..5 {
    player.click_at(Point { y: -0.4 })
    wait(400ms)
  }

  expect player.changes(all_hedges()) == [] and player.text("#place") != "Beyond the border"
}

test "the tool works again half a second after a click that glided" {
  (pause, cleared) = each((450ms, 0), (550ms, 1))
  player = Player()
  player.load(all_hedges())
  player.tab.click("Clear")
  player.click(45)
  wait(pause)
  player.click_at(Point {})
  expect player.changes(all_hedges()).size == cleared
}
