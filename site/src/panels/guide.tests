import test_tabs { css, role }
import ../player { Player }
import ../rules/layout { Layout }
import ../rules/reign { Reign }

with test_tabs

test "the guide lists what has been found out, and keys do nothing behind it" {
  player = Player()
  player.save(Reign { ..Reign(), fulfilled: 2 })
  player.tab.press("?")
  player.tab.click(css("summary", text: "What you've found out"))
  expect player.tab.count(css(".lessons li")) == 2
  player.tab.press("2")
  player.tab.press("escape")
  expect player.tab.count(role(:dialog)) == 0
  expect player.tab.attribute("Look", "aria-pressed") == "true"
}

test "the guide explains the towns" {
  player = Player()
  player.tab.press("?")
  expect player.text("#town-rules strong") == "Eight towns | Charters | A chartered town | Lanterns"
}

test "the guide says that a stroke runs on at the rim" {
  player = Player()
  player.tab.press("?")
  expect player.tab.has_text(css("#long-strokes"), "near the rim and hold it there")
}

test "starting over asks first, and can't be undone into the old game" {
  player = Player()
  player.tab.click("Hedge")
  player.click(4)
  player.tab.click("How to play")
  player.tab.click("Start over")
  player.tab.click("Cancel")
  expect player.pieces([4]) == [:hedge]
  player.tab.click("Start over")
  player.tab.click("Erase and start over")
  expect player.layout() == Layout.starter() and player.text("#rice") == "30"
  expect player.tab.is_disabled("Undo") and player.tab.count(role(:dialog)) == 0
}
