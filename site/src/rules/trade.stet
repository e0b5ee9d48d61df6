// The roads between the towns' markets.
import ./land { Plot, plot_count }
import ./layout { Layout }
import ./steps { Steps, Terrain }
import ./towns { Town, town_count }

// `to_markets` is in the order of the towns, and has none for a town with no market.
pub type Trade { pub readonly layout: Layout, to_markets: List<Steps?> }
  claim @to_markets.size == town_count
  claim every town: Town { leads_to_market(@to_markets[Int(town)], town, @layout) }

spec fn leads_to_market(found: Steps?, town: Town, layout: Layout) -> Bool {
  roads = found else return layout.at(town.gate) != :granary
  layout.at(town.gate) == :granary and every plot in 0..plot_count {
    roads.terrain.is_goal[plot] == (plot == town.gate)
      and roads.terrain.is_open[plot] == layout.at(plot).is_walkable()
  }
}

pub fn Trade.new(layout: Layout) -> Trade {
  claim result.layout == layout

  Trade { layout, to_markets: Town.all.map(town => roads_to_market(town, layout)) }
}

fn roads_to_market(town: Town, layout: Layout) -> Steps? {
  claim leads_to_market(result, town, layout)

  if not town.has_market(layout) { return none }
  Steps(Terrain(plot => layout.at(plot).is_walkable(), plot => plot == town.gate))
}

// A road goes from one town's market to another's, over plots that a carrier can walk on.
spec fn is_road(layout: Layout, town: Town, other: Town, way: [Plot]) -> Bool {
  town != other
    and way.first() == town.gate
    and way.last() == other.gate
    and layout.at(town.gate) == :granary
    and layout.at(other.gate) == :granary
    and every i in 1..way.size {
      layout.at(way[i - 1]).is_walkable() and land.neighbors(way[i - 1]).has(way[i])
    }
}

// The steps by road from one town's market to another's, or none if no road joins them.
pub fn Trade.steps_between(self, town: Town, other: Town) -> Size? {
  claim every way: List<Plot> {
    if is_road(@layout, town, other, way) { result is some(count) and count < way.size }
  }

  if town == other or not town.has_market(@layout) { return none }
  (try @to_markets[Int(other)]).count(town.gate)
}

pub fn Trade.joins(self, town: Town, other: Town) -> Bool {
  @steps_between(town, other) is not none
}

// A shortest road from one market to another, with both its ends.
pub fn Trade.way_between(self, town: Town, other: Town) -> List<Plot>? {
  claim (result is not none) == @joins(town, other)
  claim if result is some(way) {
    is_road(@layout, town, other, way) and @steps_between(town, other) == way.size - 1
  }

  if not @joins(town, other) { return none }
  (try @to_markets[Int(other)]).way(town.gate)
}

pub data Road { to: Town, way: List<Plot> }

// The road from a town's market to the nearest other.
pub fn Trade.nearest(self, town: Town) -> Road? {
  claim (result is none) == every other: Town { not @joins(town, other) }
  claim if result is some(road) {
    road.way.first() == town.gate
      and road.way.last() == road.to.gate
      and @steps_between(town, road.to) == road.way.size - 1
  }

  // No market is nearer, and none that's as near comes earlier.
  claim every other: Town {
    if result is some(road) and @steps_between(town, other) is some(count) {
      count >= road.way.size or (count == road.way.size - 1 and Int(other) >= Int(road.to))
    }
  }

  var best: (Town, Size)? = none
  for other in Town.all {
    count = @steps_between(town, other) else continue
    if best is some((_, least)) and least <= count { continue }
    best = (other, count)
  }

  (to, _) = try best
  Road { to, way: try @way_between(town, to) }
}
