// The lands and games that the towns are tried on.
import ./carriers { Delivery }
import ./estate { Estate }
import ./land
import ./layout { Layout, is_spring }
import ./reign { Reign }
import ./towns { Town }

// What the sixth decree asks for. One of its granaries is Alder's market.
pub fn long_lanes() -> Layout {
  var layout = Layout.starter()
  layout.put_all(:lane, [126, 176])
  layout.put_all(:granary, [296, 410])
  layout
}

// A road runs on from the long lanes to Bamboo's market.
pub fn two_markets() -> Layout {
  var layout = long_lanes()
  layout.put_all(:lane, [30, 26, 68, 163])
  layout.put(381, :granary)
  layout
}

// Every gate has a market, and the rest is lanes from some ring outward.
pub fn paved(from_ring: Int = 1) -> Layout {
  var layout = Layout.empty()
  layout.put_all(
    :lane,
    land.plots.filter(plot => not is_spring(plot) and land.ring(plot) >= from_ring),
  )
  layout.put_all(:granary, Town.all.map(town => town.gate))
  layout
}

pub fn game_on(layout: Layout, rice: Size) -> Reign {
  var estate = Estate(layout)
  estate.pay(estate.rice())
  estate.earn(rice)
  Reign { estate }
}

// The same game, in which a town has a charter and has had some rice.
pub fn with_town(take reign: Reign, town: Town, sacks: Size) -> Reign {
  reign.ledger.grant_charter(town)
  reign.receive([Delivery { granary: town.gate, sacks }])
  reign
}

pub fn all_fed(layout: Layout) -> Reign {
  var reign = game_on(layout, 100)
  for town in Town.all { reign = with_town(reign, town, 300) }
  reign
}
