import test_tabs { css }
import ./colors
import ./player { Player }
import ./rules/layout { Layout, Piece }

with test_tabs

test "a click lays a piece, which is paid for, drawn, and still there after a reload" {
  player = Player()
  player.tab.click("Canal")
  player.click(4)
  expect player.text("#rice") == "28" and player.color(4) == colors.water
  player.tab.reload()
  expect player.text("#rice") == "28" and player.color(4) == colors.water
}

test "each tool lays the piece that it's named for, at the price on its button" {
  set_time_limit(2m)
  player = Player()
  for piece in [Piece.paddy, :canal, :lane, :hamlet, :granary, :hedge] {
    player.tab.click(piece.label)
    player.click(4)
    expect player.pieces([4]) == [piece] and player.text("#rice") == "{30 - piece.cost}"
    expect player.text("[aria-pressed=true] .cost") == "{piece.cost}"
    player.tab.click("Undo")
  }
}

test "each refusal is explained, and costs nothing" {
  player = Player()
  player.tab.click("Granary")
  player.click(0)
  expect player.tab.is_visible("Nothing can be built on a spring.")
  player.click(1)
  expect player.tab.is_visible("There's a paddy there. Clear it first.")
  player.click(4)
  player.click(21)
  expect player.tab.is_visible("That takes 25 sacks of rice, and you have 5.")
  expect player.text("#rice") == "5" and player.pieces([1, 4, 21]) == [:paddy, :granary, :meadow]
}

test "laying a piece on its own kind says nothing, costs nothing and is no step of Undo" {
  player = Player.at_shrine()
  player.tab.click("Lane")
  for plot in [4, 4, 20] { player.click(plot) }
  expect player.tab.count(css(".toast")) == 0 and player.text("#rice") == "29"
  player.tab.click("Undo")
  expect player.changed_plots() == [] and player.text("#rice") == "30"
}

test "clearing gives the rice back once" {
  player = Player()
  player.tab.click("Clear")
  player.click(6)
  player.click(6)
  expect player.text("#rice") == "42"
  player.tab.click("Undo")
  expect player.layout() == Layout.starter()
}

test "nothing can be built in the wilds" {
  player = Player()
  for key in ["4", "h", "up", "up", "up", "up", "up", "up", "up", "enter"] { player.tab.press(key) }
  expect player.tab.is_visible("Your land ends six steps from the shrine.")
  expect player.layout() == Layout.starter()
}
