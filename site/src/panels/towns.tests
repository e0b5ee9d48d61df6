import test_tabs { css, wait }
import ../player { Player, all_hedges, offer }
import ../rules/samples { game_on, long_lanes }

with test_tabs

test "each town's button glides to its gate, and leaves the game as it was" {
  set_time_limit(2m)
  player = Player()
  player.load(long_lanes())
  saved = player.tab.stored(:local, "paddies")
  player.tab.click("Clear")
  player.tab.set_reduced_motion(true)
  for town in Town.all {
    player.tab.click("Glide to {town.label}")
    expect player.text("#piece")
      == "{town.label}'s {if town == :alder { "market" } else { "gate" }}"
  }

  expect player.tab.stored(:local, "paddies") == saved
}

test "on a phone the button brings the land into sight, and a second tap on that clears nothing" {
  player = Player(width: 390, height: 700)
  player.load(all_hedges())
  player.tab.click("Clear")
  player.tab.hover("Glide to Hazel")
  expect player.tab.bounding_box(css("#land")).y < 0.0
  player.tab.tap("Glide to Hazel")
  expect player.tab.bounding_box(css("#land")).y >= 0.0
  player.tab.tap(css("#land"))
  expect player.changes(all_hedges()) == []
}
