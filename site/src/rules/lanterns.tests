import ./reign { Reign }
import ./samples { all_fed, game_on, paved, with_town }

fn lit_in(reign: Reign) -> List<Town> {
  trade = Trade(reign.estate.layout)
  Town.all.filter(town => is_lit(reign.ledger, trade, town))
}

test "a lantern needs another fed town, which needn't be the nearest" {
  reign = with_town(with_town(game_on(paved(), 30), :alder, 300), :bamboo, 299)
  expect lit_in(reign) == []
  expect lit_in(with_town(reign, :elm, 300)) == [:alder, :elm]
}

test "a fed town without a market is dark, and there's no festival" {
  var layout = paved()
  layout.put(Town.fern.gate, :lane)
  (reign, trade) = (all_fed(layout), Trade(layout))
  expect lit_in(reign).size == 7 and not is_festival(reign.ledger, trade)
  expect next_need(reign.ledger, trade, :fern, false) == :market
  expect next_need(reign.ledger, trade, :alder, false) == :road_to(:fern)
}
