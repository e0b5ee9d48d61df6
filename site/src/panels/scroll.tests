import test_tabs { css }
import ../player { Player }
import ../rules/reign { Reign }

with test_tabs

fn at_decree(fulfilled: Size) -> Player {
  player = Player()
  player.save(Reign { ..Reign(), fulfilled })
  player
}

test "a decree counts the player's progress, and pays when it's met" {
  player = Player()
  expect player.text("#decree, #progress") == "Sow the land | 4 of 8 paddies"
  player.tab.click("Paddy")
  player.drag([7, 15, 4])
  expect player.text("#progress") == "7 of 8 paddies" and not player.tab.is_visible("Take 15 sacks")
  player.click(9)
  player.tab.click("Take 15 sacks")
  player.tab.reload()
  expect player.text("#rice, #decree, #progress") == "33 | Lead the water out | 2 of 4 steps"
}

test "a cord counts only once both its pegs are in" {
  player = at_decree(3)
  player.tab.click("Measure")
  player.click(5)
  player.hover(8)
  expect player.text("#progress") == "0 of 2 rings"
  player.click(8)
  player.tab.click("Take 20 sacks")
  expect player.text("#rice, #decree") == "50 | A home for ducks"
}

test "the fourth decree is met from either end of a cord" {
  (from, to) = each((5, 26), (26, 5))
  report = "5 steps | It cuts through the shrine. Going round instead takes 6 steps."
  var player = at_decree(3)
  player.center_on_shrine()
  player.tab.click("Measure")
  player.click(from)
  player.hover(to)
  expect player.text("#piece, #report") == report
  player.click(to)
  expect player.text("#piece, #report") == report and player.tab.is_visible("Take 20 sacks")
}

test "after the last decree the ruler is content, and points to the towns" {
  player = at_decree(9)
  expect player.text("#decree") == "The ruler is content"
  expect player.tab.has_text(css("#order"), "eight towns")
}
