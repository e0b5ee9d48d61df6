import json
import test_tabs { css, wait }
import ../player { Player, all_hedges, offer }
import ../rules/reign { Reign }
import ../rules/samples { all_fed, game_on, long_lanes, paved, two_markets, with_town }

with test_tabs

test "each town's button glides to its gate, and leaves the game as it was" {
  set_time_limit(2m)
  player = Player()
  player.load(long_lanes())
  saved = player.saved_text()
  player.tab.click("Clear")
  player.tab.set_reduced_motion(true)
  for town in Town.all {
    player.tab.click("Glide to {town.label}")
    expect player.text("#piece")
      == "{town.label}'s {if town == :alder { "market" } else { "gate" }}"
  }

  expect player.saved_text() == saved
}

test "on a phone the button brings the land into sight, and a second tap on that clears nothing" {
  player = Player(width: 390, height: 700)
  player.load(all_hedges())
  player.tab.click("Clear")
  player.tab.hover("Glide to Hazel")
  expect player.tab.bounding_box(css("#land")).y < 0.0
  player.tab.tap("Glide to Hazel")
  expect player.tab.bounding_box(css("#land")).y >= 0.0
  player.tab.tap(css("#land"))
  expect player.changes(all_hedges()) == []
}

// Opens a saved game, and leaves it running.
fn opening(reign: Reign) -> Player {
  player = Player.unpaused()
  player.save(reign)
  player.tab.reload()
  player
}

test "a save from before the towns has no charters, and earns as it did" {
  set_time_limit(2m)
  estate = json.encode(game_on(long_lanes(), 100).estate)
  var player = Player.unpaused()
  player.save_text("\{\"estate\":{estate},\"fulfilled\":0,\"era\":0}")
  player.tab.reload()
  expect player.tab.texts(css(".offer")) == ["Buy for 50"; 8] and player.text("#rate") == "+27"
  wait(30s)
  expect player.text("#rice") == "112"
  player.hover(296)
  expect player.text("#piece") == "Alder's market"
  expect player.text("#report").ends_with("No road leads to another market.")
  player.tab.click("Glide to Elm")
  player.arrive(470)
  expect player.text("#piece") == "Elm's gate" and player.layout() == long_lanes()
}

test "a chartered town takes its market's rice, and keeps it whatever becomes of the market" {
  set_time_limit(3m)
  player = opening(Reign { ..game_on(long_lanes(), 100), fulfilled: 8 })
  for town in [Town.alder, :bamboo] { player.tab.click(offer(town)) }
  expect player.tab.is_visible("That takes 100 sacks of rice, and you have 50.")
  expect player.tab.texts(css(".offer")) == ["Buy for 100"; 7]
  figures = "#rice, #rate, #town-alder .sacks, #town-alder .rate"
  expect player.text(figures) == "50 | +13 | 0 of 300 | +13 a minute"
  wait(30s)
  expect player.text(figures) == "56 | +13 | 6 of 300 | +13 a minute"
  expect player.text("#progress") == "27 of 600 a minute"
  expect player.tab.texts(css(".need"))[..2] == ["Needs more rice", "Needs a charter"]

  player.tab.press("p")
  player.tab.click("Glide to Alder")
  for key in ["8", "enter"] { player.tab.press(key) }
  expect player.pieces([296]) == [:meadow] and player.text(".sacks") == "6 of 300"
  player.tab.click("Undo")
  expect player.pieces([296]) == [:granary] and player.text(".sacks") == "6 of 300"
  player.tab.reload()
  player.tab.press("p")
  player.tab.click("Granary")
  player.click(127)
  expect player.text(figures) == "31 | +27 | 6 of 300 | +0 a minute"
  expect player.text("#town-alder .need") == "Needs carriers"
}

test "once a town is fed, the rest of that load and all later ones go to the store" {
  set_time_limit(2m)
  player = opening(with_town(game_on(long_lanes(), 100), :alder, 299))
  wait(6s)
  expect player.text("#rice, #rate, .sacks, .rate") == "103 | +27 | Fed with 300"
  wait(9s)
  expect player.text("#rice, .sacks") == "107 | Fed with 300"
  expect player.text("#lanterns, #town-alder .need")
    == "0 of 8 lanterns | Needs a road to a fed town"
}

test "two fed towns have their lanterns lit just while a road joins them" {
  set_time_limit(2m)
  player = Player()
  alder_fed = with_town(game_on(two_markets(), 100), :alder, 300)
  player.save(with_town(alder_fed, :bamboo, 299))
  expect player.text("#lanterns, strong:has(.lit)") == "0 of 8 lanterns"
  player.save(with_town(alder_fed, :bamboo, 300))
  expect player.text("#lanterns, strong:has(.lit)") == "2 of 8 lanterns | Alder | Bamboo"
  player.tab.click("Clear")
  player.click(26)
  expect player.text("#lanterns, strong:has(.lit)") == "0 of 8 lanterns"
  player.tab.click("Undo")
  expect player.text("#lanterns, strong:has(.lit)") == "2 of 8 lanterns | Alder | Bamboo"
}

test "the festival lasts just while all eight are lit and all are joined" {
  set_time_limit(2m)
  var player = Player()
  player.tab.click("Glide to Alder")
  player.arrive(296)
  for (ring, count) in [(1, 10), (4, 22)] {
    player.save(all_fed(paved(from_ring: ring)))
    expect player.text("#lanterns") == "Festival! 8 of 8 lanterns"
    expect player.tab.texts(css(".need")) == ["Lit, and joined to all"; 8]
    expect player.text("#report").ends_with("is Bamboo's, {count} steps away.")
  }

  var reign = player.saved()
  reign.estate.clear(62)
  player.save(reign)
  expect player.text("#lanterns, #town-alder .need")
    == "8 of 8 lanterns | Lit. Needs a road to Cedar"
}

test "on any screen, the words in a town's row keep to their places" {
  set_time_limit(2m)
  player = Player()
  var layout = paved()
  layout.put(Town.dogwood.gate, :lane)
  var reign = with_town(game_on(layout, 30), :dogwood, 299)
  for town in [Town.alder, :cedar, :elm, :fern, :ginkgo, :hazel] {
    reign = with_town(reign, town, 300)
  }

  player.save(reign)
  for (width, height) in [(1280, 800), (1024, 700), (844, 390), (390, 800), (320, 568)] {
    player.tab.resize(width, height)
    for town in [Town.alder, :bamboo, :dogwood] {
      for part in ["", "strong", ".need"] {
        expect not player.tab.overflows_horizontally(css("#town-{town.name} {part}"))
      }
    }
  }
}
