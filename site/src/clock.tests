import test_tabs { css, wait }
import ./player { Player }

with test_tabs

fn says_waiting(player: Player) -> Bool {
  player.tab.is_visible("Waiting, as the game was last used in another tab.")
}

test "two tabs in sight earn what one would, and the older says that it's waiting" {
  set_time_limit(2m)
  (a, b) = (Player.unpaused(), Player.unpaused())
  wait(30s)
  for player in [a, b] { expect player.text("#rice, #rate") == "46 | +34" }
  expect says_waiting(a) and not says_waiting(b)
}

test "pausing takes the clock and stops all earning, until another tab plays on" {
  set_time_limit(2m)
  (a, b) = (Player.unpaused(), Player.unpaused())
  a.tab.press("p")
  wait(30s)
  for player in [a, b] { expect player.text("#rice") == "30" }
  expect says_waiting(b) and not says_waiting(a)
  b.tab.click("Play here")
  wait(30s)
  for player in [a, b] { expect player.text("#rice") == "46" }
  expect says_waiting(a) and a.tab.is_visible("Resume")
}

test "a reload takes the clock from a tab that has been closed" {
  set_time_limit(2m)
  (a, b) = (Player.unpaused(), Player.unpaused())
  b.tab.close()
  a.tab.reload()
  expect not says_waiting(a)
  wait(30s)
  expect a.text("#rice") == "46"
}
