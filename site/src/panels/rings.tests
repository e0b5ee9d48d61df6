import test_tabs
import ../player { Player }

with test_tabs

test "the rings count what's built in each" {
  player = Player()
  expect player.text(".count") == "3 of 4 | 5 of 12 | 2 of 28 | 2 of 64 | 2 of 148 | 0 of 340"
  expect player.text("#total") == "With the shrine, that's 597 plots. On flat land it would be 85."
  player.tab.click("Hedge")
  player.click(21)
  expect player.text(".current .count") == "3 of 28"
}
