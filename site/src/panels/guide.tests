import test_tabs { css, role, wait }
import ../colors
import ../plane/disk { Point }
import ../player { Player }
import ../rules/layout { Layout }
import ../rules/reign { Reign }

with test_tabs

test "the guide lists what has been found out, and keys do nothing behind it" {
  player = Player()
  player.save(Reign { ..Reign(), fulfilled: 2 })
  player.tab.press("?")
  player.tab.click(css("summary", text: "What you've found out"))
  expect player.tab.count(css(".lessons li")) == 2
  player.tab.press("2")
  player.tab.press("escape")
  expect player.tab.count(role(:dialog)) == 0
  expect player.tab.attribute("Look", "aria-pressed") == "true"
}

test "the guide explains the towns" {
  player = Player()
  player.tab.press("?")
  expect player.text("#town-rules strong") == "Eight towns | Charters | A chartered town | Lanterns"
}

test "the guide says that a stroke runs on at the rim" {
  player = Player()
  player.tab.press("?")
  expect player.tab.has_text(css("#long-strokes"), "near the rim and hold it there")
}

test "starting over asks first, and can't be undone into the old game" {
  player = Player()
  player.tab.click("Hedge")
  player.click(4)
  player.tab.click("How to play")
  player.tab.click("Start over")
  player.tab.click("Cancel")
  expect player.pieces([4]) == [:hedge]
  player.tab.click("Start over")
  player.tab.click("Erase and start over")
  expect player.layout() == Layout.starter() and player.text("#rice") == "30"
  expect player.tab.is_disabled("Undo") and player.tab.count(role(:dialog)) == 0
}

test "a load from the old game isn't delivered after starting over" {
  set_time_limit(2m)
  player = Player()
  player.tab.press("p")
  wait(3500ms)
  player.tab.press("p")
  player.start_over()
  player.tab.click("Resume")
  wait(2s)
  expect player.text("#rice") == "30"
  wait(2s)
  expect player.text("#rice") == "34"
}

test "a load from the old game isn't delivered after starting over in another tab" {
  set_time_limit(2m)
  (first, second) = (Player(), Player())
  first.tab.press("p")
  wait(10500ms)
  first.tab.hide()
  second.start_over()
  first.tab.show()
  wait(2s)
  expect first.text("#rice") == "30"
}

test "in whichever tab it's asked for, a new game keeps nothing of the old, and runs as the first did" {
  set_time_limit(3m)
  (first, second) = (Player(), Player())
  first.tab.click("Hedge")
  first.click(4)
  first.tab.click("Undo")
  first.tab.press("p")
  wait(each(3500ms, 10500ms))
  first.tab.press("p")
  if each(true, false) { first.start_over() } else { second.start_over() }
  expect first.tab.is_disabled("Undo") and first.tab.is_disabled("Redo")
  first.tab.click("Resume")
  wait(2s)
  expect first.text("#rice") == "30"
  wait(2s)
  expect first.text("#rice") == "34" and first.layout() == Layout.starter()
}

test "far from home, a sign on the rim points to the shrine" {
  player = Player()
  for _ in 0..4 { player.tab.scroll_by(css("#land"), 0.0, -170.0) }
  wait(200ms)
  expect player.life_color(Point { y: -0.96 }) == colors.vermilion
}
