import test_tabs { wait }
import ./colors
import ./player { Player }

with test_tabs

test "a save that's cut short is kept aside, unchanged, once the new game is saved" {
  var player = Player()
  player.save_text(`{"estate":`, is_heard: false)
  player.tab.reload()
  expect player.tab.is_visible("Your saved game couldn't be read, so this is a new one.")
  player.tab.press("p")
  player.center_on_shrine()
  player.tab.click("Lane")
  player.click(4)
  expect player.pieces([4]) == [:lane] and player.text("#rice") == "29"
  expect player.tab.stored(:local, "paddies.unread") == `{"estate":`
}

test "a damaged save starts a new game, and says so" {
  player = Player()
  player.save_text(`{"estate":{"layout":{"pieces":[]},"earned":5}}`)
  player.tab.reload()
  expect player.tab.is_visible("Your saved game couldn't be read, so this is a new one.")
  expect player.text("#rice") == "30"
}

test "play goes on when the browser's storage is full" {
  player = Player()
  player.tab.set_storage_full(true)
  player.tab.click("Canal")
  player.click(14)
  player.click(4)
  expect player.text("#rice") == "26" and player.color(4) == colors.water
}

test "a tab that slept through a start over brings no old rice to the new game" {
  set_time_limit(2m)
  player = Player()
  player.tab.press("p")
  wait(3500ms)
  player.sleep_through_start_over()
  wait(2s)
  expect player.text("#rice") == "30"
  wait(3s)
  expect player.text("#rice") == "34"
}

test "a load from the old game isn't delivered after starting over" {
  set_time_limit(2m)
  player = Player()
  player.tab.press("p")
  wait(3500ms)
  player.tab.press("p")
  player.start_over()
  player.tab.click("Resume")
  wait(2s)
  expect player.text("#rice") == "30"
  wait(2s)
  expect player.text("#rice") == "34"
}

test "a load from the old game isn't delivered after starting over in another tab" {
  set_time_limit(2m)
  (first, second) = (Player(), Player())
  first.tab.press("p")
  wait(10500ms)
  first.tab.hide()
  second.start_over()
  first.tab.show()
  wait(2s)
  expect first.text("#rice") == "30"
}

test "in whichever tab it's asked for, a new game keeps nothing of the old, and runs as the first did" {
  set_time_limit(3m)
  (first, second) = (Player(), Player())
  first.tab.click("Hedge")
  first.click(4)
  first.tab.click("Undo")
  first.tab.press("p")
  wait(each(3500ms, 10500ms))
  first.tab.press("p")
  if each(true, false) { first.start_over() } else { second.start_over() }
  expect first.tab.is_disabled("Undo") and first.tab.is_disabled("Redo")
  first.tab.click("Resume")
  wait(2s)
  expect first.text("#rice") == "30"
  wait(2s)
  expect first.text("#rice") == "34" and first.layout() == Layout.starter()
}
