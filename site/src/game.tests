import test_tabs { wait }
import ./player { Player }

with test_tabs

test "Undo in a tab that slept doesn't erase what another built meanwhile" {
  player = Player()
  player.tab.click("Hedge")
  player.click(4)
  player.tab.hide()
  player.build_in_another_tab(21, :granary, is_heard: false)
  player.tab.show()
  player.tab.press("ctrl+z")
  expect player.pieces([4, 21]) == [:hedge, :granary]
}

test "no keys in a tab that slept take away what another built" {
  set_time_limit(2m)
  keys = each(["ctrl+z"], ["ctrl+shift+z"], ["7", "enter", "ctrl+z"], ["8", "enter", "ctrl+z"])
  player = Player()
  player.tab.click("Hedge")
  for plot in [14, 4] { player.click(plot) }
  player.tab.press("ctrl+z")
  player.build_in_another_tab(21, :granary, is_heard: false)
  player.hover(if keys[0] == "8" { 14 } else { 15 })
  for key in keys { player.tab.press(key) }
  expect player.pieces([21, 14, 4, 15]) == [:granary, :hedge, :meadow, :meadow]
}

test "Undo spares the work of another tab, even if rice has come in since it was missed" {
  set_time_limit(2m)
  player = Player()
  player.tab.click("Hedge")
  player.click(4)
  player.build_in_another_tab(21, :granary, is_heard: false)
  player.tab.press("p")
  wait(4500ms)
  expect player.text("#rice") == "34"
  player.tab.press("ctrl+z")
  expect player.pieces([4, 21]) == [:hedge, :granary]
}

test "a tab that slept through a start over brings no old rice to the new game" {
  set_time_limit(2m)
  player = Player()
  player.tab.press("p")
  wait(3500ms)
  player.sleep_through_start_over()
  wait(2s)
  expect player.text("#rice") == "30"
  wait(3s)
  expect player.text("#rice") == "34"
}

test "an Undo or a Redo that the store can't pay for changes nothing, and works once it can" {
  set_time_limit(2m)
  (step, is_heard) = (each("Undo", "Redo"), each(true, false))
  player = Player()
  player.tab.click("Clear")
  player.click(126)
  if step == "Redo" {
    player.tab.click("Granary")
    player.click(126)
    player.tab.click("Undo")
  }

  player.buy_in_another_tab(:hazel, is_heard: is_heard)
  reign = player.saved()
  for _ in 0..2 { player.tab.click(step) }
  expect player.tab.is_visible("Not enough rice") and player.saved() == reign
  expect player.tab.is_enabled("Undo") and player.tab.is_enabled("Redo") == (step == "Redo")
  player.earn_in_another_tab(20)
  player.tab.click(step)
  expect player.layout() == Layout.starter() and player.text("#rice") == "0"
}

test "a save that's cut short is kept aside, unchanged, once the new game is saved" {
  var player = Player()
  player.save_text(`{"estate":`, is_heard: false)
  player.tab.reload()
  expect player.tab.is_visible("Your saved game couldn't be read, so this is a new one.")
  player.tab.press("p")
  player.center_on_shrine()
  player.tab.click("Lane")
  player.click(4)
  expect player.pieces([4]) == [:lane] and player.text("#rice") == "29"
  expect player.tab.stored(:local, "paddies.unread") == `{"estate":`
}
