import test_tabs { css }
import ./player { Player }

with test_tabs

test "a tool's key and then Enter builds, even after a click on Undo" {
  player = Player()
  player.tab.click("Hedge")
  for plot in [21, 14] { player.click(plot) }
  player.tab.click("Undo")
  player.hover(4)
  for key in ["2", "enter"] { player.tab.press(key) }
  expect player.pieces([21, 4]) == [:hedge, :paddy]
}

test "after any key that takes up a tool or moves the view, Enter goes to the land" {
  set_time_limit(2m)
  player = Player()
  tool_keys = Tool.all.filter(tool => tool != :look).map(tool => Text(tool.shortcut))
  for key in tool_keys + ["h", "up", "down", "left", "right"] {
    player.tab.press_in("How to play", key)
    expect player.tab.is_focused(css("#land"))
  }
}
