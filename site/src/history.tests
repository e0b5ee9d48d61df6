import test_tabs { wait }
import ./player { Player }
import ./rules/layout { Layout }

with test_tabs

test "two tabs build on one estate, and neither can undo the other's work" {
  set_time_limit(2m)
  (first, second) = (Player(), Player())
  first.tab.click("Lane")
  second.tab.click("Hedge")
  first.click(4)
  second.click(21)
  expect first.pieces([4, 21]) == [:lane, :hedge] and first.text("#rice") == "27"
  expect first.tab.is_disabled("Undo") and second.tab.is_enabled("Undo")
}

test "rice that comes in to another tab leaves this one's Undo alone" {
  set_time_limit(2m)
  (first, second) = (Player(), Player())
  first.tab.click("Lane")
  first.click(4)
  second.tab.click("Resume")
  wait(4500ms)
  expect first.text("#rice") == "33"
  first.tab.click("Undo")
  expect first.layout() == Layout.starter() and second.text("#rice") == "34"
}

test "Undo in a tab that slept doesn't erase what another built meanwhile" {
  player = Player()
  player.tab.click("Hedge")
  player.click(4)
  player.tab.hide()
  player.build_in_another_tab(21, :granary, is_heard: false)
  player.tab.show()
  player.tab.press("ctrl+z")
  expect player.pieces([4, 21]) == [:hedge, :granary]
}

test "no keys in a tab that slept take away what another built" {
  set_time_limit(2m)
  keys = each(["ctrl+z"], ["ctrl+shift+z"], ["7", "enter", "ctrl+z"], ["8", "enter", "ctrl+z"])
  player = Player()
  player.tab.click("Hedge")
  for plot in [14, 4] { player.click(plot) }
  player.tab.press("ctrl+z")
  player.build_in_another_tab(21, :granary, is_heard: false)
  player.hover(if keys[0] == "8" { 14 } else { 15 })
  for key in keys { player.tab.press(key) }
  expect player.pieces([21, 14, 4, 15]) == [:granary, :hedge, :meadow, :meadow]
}

test "Undo spares the work of another tab, even if rice has come in since it was missed" {
  set_time_limit(2m)
  player = Player()
  player.tab.click("Hedge")
  player.click(4)
  player.build_in_another_tab(21, :granary, is_heard: false)
  player.tab.press("p")
  wait(4500ms)
  expect player.text("#rice") == "34"
  player.tab.press("ctrl+z")
  expect player.pieces([4, 21]) == [:hedge, :granary]
}

test "an Undo or a Redo that the store can't pay for changes nothing, and works once it can" {
  set_time_limit(2m)
  (step, is_heard) = (each("Undo", "Redo"), each(true, false))
  player = Player()
  player.tab.click("Clear")
  player.click(126)
  if step == "Redo" {
    player.tab.click("Granary")
    player.click(126)
    player.tab.click("Undo")
  }

  player.buy_in_another_tab(:hazel, is_heard: is_heard)
  reign = player.saved()
  for _ in 0..2 { player.tab.click(step) }
  expect player.tab.is_visible("Not enough rice") and player.saved() == reign
  expect player.tab.is_enabled("Undo") and player.tab.is_enabled("Redo") == (step == "Redo")
  player.earn_in_another_tab(20)
  player.tab.click(step)
  expect player.layout() == Layout.starter() and player.text("#rice") == "0"
}
