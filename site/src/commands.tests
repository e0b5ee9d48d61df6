import test_tabs
import ./player { Player }

with test_tabs

test "a tool's key and then Enter builds, even after a click on Undo" {
  player = Player()
  player.tab.click("Hedge")
  for plot in [21, 14] { player.click(plot) }
  player.tab.click("Undo")
  player.hover(4)
  for key in ["2", "enter"] { player.tab.press(key) }
  expect player.pieces([21, 4]) == [:hedge, :paddy]
}
