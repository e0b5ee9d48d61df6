import test_tabs { css, wait }
import ./player { Player }

with test_tabs

test "a tool's key and then Enter builds, even after a click on Undo" {
  player = Player()
  player.tab.click("Hedge")
  for plot in [21, 14] { player.click(plot) }
  player.tab.click("Undo")
  player.hover(4)
  for key in ["2", "enter"] { player.tab.press(key) }
  expect player.pieces([21, 4]) == [:hedge, :paddy]
}

test "after any key that takes up a tool or moves the view, Enter goes to the land" {
  set_time_limit(2m)
  player = Player()
  tool_keys = Tool.all.filter(tool => tool != :look).map(tool => Text(tool.shortcut))
  for key in tool_keys + ["h", "up", "down", "left", "right"] {
    player.tab.press_in("How to play", key)
    expect player.tab.is_focused(css("#land"))
  }
}

test "six quick steps from the shrine reach the border, and a seventh the wilds" {
  set_time_limit(2m)
  var player = Player()
  player.tab.press("h")
  for _ in 0..6 { player.tab.press("up") }
  wait(2s)
  expect player.text("#place") == "Ring 6"
  player.tab.press("up")
  wait(2s)
  expect player.text("#place") == "Beyond the border"
}

test "the keyboard alone can build, even before a glide has ended" {
  player = Player()
  for key in ["4", "h", "right", "down", "enter"] { player.tab.press(key) }
  expect player.text("#rice") == "29"
}
