import test_tabs { wait }
import ./colors
import ./player { Player }
import ./rules/layout { Layout }
import ./rules/towns { Town }

with test_tabs

test "the cord follows the mouse until its second peg is in" {
  player = Player()
  player.tab.click("Measure")
  player.click(1)
  player.hover(52)
  expect player.text("#piece") == "3 steps"
  player.click(2)
  player.hover(52)
  expect player.text("#piece, #report")
    == "2 steps | It cuts through the shrine. Going round instead takes 3 steps."

  // The cord's middle label is on the shrine.
  wait(200ms)
  expect player.life_color(player.shifted(player.seen(0), right: -7.0)) == colors.indigo
  expect player.layout() == Layout.starter()
}

test "a third click starts a new cord, and Escape puts it away" {
  player = Player()
  player.tab.click("Measure")
  for plot in [1, 2, 20] { player.click(plot) }
  player.hover(29)
  expect player.text("#piece") == "2 steps"
  player.tab.press("escape")
  expect player.text("#piece") == "Lane" and player.tab.attribute("Look", "aria-pressed") == "true"
}

test "the report says when a cord doesn't dip, and when there's no way round" {
  var player = Player.at_shrine()
  player.tab.click("Measure")
  for plot in [1, 17] { player.click(plot) }
  expect player.text("#piece, #report")
    == "2 steps | It comes no nearer to the shrine than its inner end."
  for town in [Town.alder, :bamboo] {
    player.tab.click("Glide to {town.label}")
    player.arrive(town.gate)
    player.click(town.gate)
  }

  expect player.text("#piece, #report")
    == "10 steps | It cuts in to ring 2. To go round instead, you'd have to leave your land."
}
