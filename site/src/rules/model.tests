// A slow, plain version of README.md's rules for water, ducks, villages and trade, to compare the
// game with on crowded land. It uses the chart, but none of the game's own searches.
import random
import ./decrees { Decree }
import ./land { Plot, neighbors, plots }
import ./lanterns
import ./layout { Layout, Piece, is_spring }
import ./samples
import ./survey { Survey }
import ./towns { Town }
import ./trade { Trade }

// The plots that can be reached from the seeds over open plots, each with the steps that it takes.
fn reach(seeds: [Plot], is_open: fn(Plot) -> Bool, most: Int = 999) -> Map<Plot, Int> {
  var found = Map.of(seeds, plot => (plot, 0))
  for count in 1..=most {
    beyond = found.keys()
      .flat_map(plot => neighbors(plot))
      .filter(plot => is_open(plot) and not found.has(plot))
    if beyond.is_empty() { break }
    for plot in beyond { found[plot] = count }
  }

  found
}

fn holding(layout: Layout, piece: Piece) -> List<Plot> {
  plots.filter(plot => layout.at(plot) == piece)
}

data Model {
  runs: Map<Plot, Int>,
  flooded: List<Plot>,
  enclosed: List<Plot>,
  ducks: List<Plot>,
  worked: List<Plot>,
}

fn Model.new(layout: Layout) -> Model {
  runs = reach(plots.filter(is_spring), plot => layout.at(plot) is :canal | :bridge)
  soaked = reach(runs.keys(), plot => layout.at(plot) == :paddy, most: 2)
  flooded = holding(layout, :paddy).filter(plot => soaked.has(plot))
  open =
    plots.filter(plot => not is_spring(plot) and layout.at(plot) is not :hedge | :canal | :bridge)
  is_open = Set.of(open)
  wild = reach(open.filter(plot => land.ring(plot) == 6), plot => is_open.has(plot))
  enclosed = open.filter(plot => not wild.has(plot))
  in_reach = reach(holding(layout, :hamlet), _ => true, most: 3)
  Model {
    runs,
    flooded,
    enclosed,
    ducks: flooded.filter(plot => enclosed.has(plot)),
    worked: flooded.filter(plot => in_reach.has(plot)),
  }
}

// Builds at random for four steps round some plot. Each seed favors different pieces.
fn crowded(seed: u32) -> Layout {
  var rng = random.new(seed), layout = Layout.empty(), bag: List<Piece> = [:paddy]
  for _ in 0..9 { bag.push(Piece.all[rng.below(Piece.all.size)]) }
  for plot, _ in reach([Plot(rng.below(250))], _ => true, most: 4) {
    if not is_spring(plot) { layout.put(plot, bag[rng.below(bag.size)]) }
  }

  layout
}

test "water, enclosures and ducks agree with the plain rules" (seed: u32) {
  layout = crowded(seed)
  (survey, model) = (Survey(layout), Model(layout))
  for plot in plots {
    expect survey.water.run_to(plot) == model.runs.get(plot)
    expect survey.water.floods(plot) == model.flooded.has(plot)
    expect (survey.enclosure_of(plot) is not none) == model.enclosed.has(plot)
    expect survey.duck_paddies.has(plot) == model.ducks.has(plot)
  }
}

test "each paddy in reach gives its rice once, to a village that's nearest" (seed: u32) {
  layout = crowded(seed)
  (survey, model) = (Survey(layout), Model(layout))
  expect survey.villages.flat_map(village => village.paddies).sorted() == model.worked
  to_any = reach(holding(layout, :hamlet), _ => true, most: 3)
  for village in survey.villages {
    joined = reach(village.hamlets[..1], plot => layout.at(plot) == :hamlet)
    expect village.hamlets.sorted() == joined.keys().sorted()
    to_this = reach(village.hamlets, _ => true, most: 3)
    expect village.paddies.all(plot => to_this.get(plot) == to_any.get(plot))
    expect village.harvest
      == village.paddies.size + village.paddies.count(plot => model.ducks.has(plot))
    loads = village.hamlets.map(hamlet => survey.load_of(hamlet))
    expect loads.sum() == min(village.harvest, 6 * loads.size)
    expect loads.all(load => loads.all(other => load <= other + 1))
  }
}

fn largest(numbers: [Int]) -> Int { numbers.max() else 0 }

// The five plots round a corner are the only ring of five that the chart has.
fn most_paddies_at_a_corner(layout: Layout) -> Int {
  var most = 0
  for first in holding(layout, :paddy) {
    var walks: List<List<Plot>> = [[first]]
    for _ in 0..4 {
      walks = walks.flat_map(walk => neighbors(walk[walk.size - 1]).map(next => walk + [next]))
    }

    for walk in walks.filter(it => neighbors(it[4]).has(first)) {
      most = max(most, walk.count(plot => layout.at(plot) == :paddy))
    }

    most = max(most, 1)
  }

  most
}

test "the decrees count what they say that they do" (seed: u32) {
  layout = crowded(seed)
  (survey, model) = (Survey(layout), Model(layout))
  on_a_road = reach(holding(layout, :granary), plot => layout.at(plot) is :lane | :bridge | :hamlet)
  outposts =
    holding(layout, :hamlet).filter(plot => survey.load_of(plot) > 0 and on_a_road.has(plot))
  parks = model.enclosed.map(first => Int(reach([first], plot => model.enclosed.has(plot)).size))
  expect Decree.paddies.progress(survey, none) == min(model.worked.size, 8)
  expect Decree.canal.progress(survey, none) == min(largest(model.runs.values()), 4)
  expect Decree.corner.progress(survey, none) == most_paddies_at_a_corner(layout)
  expect Decree.ducks.progress(survey, none) == min(model.ducks.size, 1)
  expect Decree.outpost.progress(survey, none) == min(largest(outposts.map(land.ring)), 5)
  expect Decree.park.progress(survey, none) == min(largest(parks), 5)
}

test "trade roads, lanterns and the festival agree with the plain rules" (seed: u32) {
  var rng = random.new(seed), layout = samples.paved()
  for _ in 0..rng.below(250) {
    plot = Plot(rng.below(land.plot_count))
    if not is_spring(plot) { layout.put(plot, Piece.all[rng.below(Piece.all.size)]) }
  }

  var reign = samples.game_on(layout, 30)
  fed = Town.all.filter(town => seed % 2 == 0 or (seed >> Int(town)) % 3 > 0)
  for town in Town.all {
    reign = samples.with_town(reign, town, if fed.has(town) { 300 } else { 299 })
  }

  (trade, markets) = (Trade(layout), Town.all.filter(town => layout.at(town.gate) == :granary))
  var are_all_joined = true
  for town in Town.all {
    walk = reach([town.gate], plot => layout.at(plot) is :lane | :bridge | :hamlet | :granary)
    joined = markets.filter(other => markets.has(town) and other != town and walk.has(other.gate))
    expect trade.nearest(town).map(road => (Int(road.way.size) - 1, Text(road.to.label)))
      == joined.map(other => (walk[other.gate], Text(other.label))).min()
    expect lanterns.is_lit(reign.ledger, trade, town)
      == (fed.has(town) and joined.any(other => fed.has(other)))
    if joined.size < 7 { are_all_joined = false }
  }

  expect lanterns.is_festival(reign.ledger, trade) == (fed.size == 8 and are_all_joined)
}
