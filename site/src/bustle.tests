import test_tabs { css, wait }
import ./colors
import ./player { Player }

with test_tabs

test "rice comes in at the rate that's shown, and not while the game is paused" {
  set_time_limit(2m)
  player = Player()
  expect player.text("#rate") == "+34"
  player.tab.click("Resume")
  wait(3500ms)
  expect player.text("#rice") == "30"
  wait(1s)
  expect player.text("#rice") == "34"
  wait(7s)
  expect player.text("#rice") == "38"
  player.tab.click("Pause")
  wait(8s)
  expect player.text("#rice") == "38"
}

test "a nearer granary shortens the trip, and undoing it keeps the rice that came in" {
  set_time_limit(2m)
  player = Player()
  player.tab.click("Granary")
  player.click(21)

  // One carrier now has a step to go and the other two, so a trip is five beats.
  expect player.text("#rate") == "+48"
  player.tab.click("Resume")
  wait(3500ms)
  expect player.text("#rice") == "9"
  player.tab.click("Undo")
  expect player.text("#rice") == "34" and player.text("#rate") == "+34"
}

test "a carrier is drawn on the plot that it has walked to" {
  set_time_limit(2m)
  player = Player()
  player.tab.point_at(css("#land"), 350.0, 600.0)
  wait(200ms)
  expect player.life_color(player.seen(20)) == colors.blank
  player.tab.press("p")

  // The first step begins after a second, and ends after two.
  wait(1500ms)
  expect player.life_color(player.seen(20)) == colors.blank
  player.tab.set_frame_rate(30)
  wait(480ms)
  expect player.life_color(player.seen(20)) == colors.indigo
}
