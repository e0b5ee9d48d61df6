// The land that the ruler grants, which is every tile within six steps of the shrine. It's charted
// when the page is built, so nothing that happens on the page can change which plots are neighbors.
import ../plane/tiling { Side, Stance, Tile }

pub const radius = 6
pub const plot_count = 597

// Plots are numbered ring by ring. Saved games rely on these numbers.
pub type Plot = Int where 0 <= it < plot_count

pub const shrine: Plot = 0
pub const plots: List<Plot> = List.filled_by(plot_count, plot => Plot(plot))

// A plot's sides are named as they're seen by the first walker to reach it.
data Site { stance: Stance, route: List<Side> }

const sites: List<Site> = explore()
const numbers: Map<Tile, Plot> = Map.of(plots, plot => (sites[plot].stance.tile, plot))
const beyond_sides: List<List<Plot?>> = sites.map(site => look_round(site.stance))
const neighbor_lists: List<List<Plot>> = beyond_sides.map(found => found.filter_map(plot => plot))
const rings: List<Int> = sites.map(site => site.route.size)

fn explore() -> List<Site> {
  var found: List<Site> = [Site { stance: Stance.origin(), route: [] }]
  var seen = Set.of([Stance.origin().tile])
  var next = 0
  while found[next].route.size < radius {
    for side in Side.all {
      stance = found[next].stance.across(side)
      if seen.has(stance.tile) { continue }
      seen.add(stance.tile)
      found.push(Site { stance, route: found[next].route + [side] })
    }

    next += 1
  }

  found
}

fn look_round(stance: Stance) -> List<Plot?> {
  Side.all.map(side => plot_at(stance.across(side).tile))
}

// This is none for a tile of the wilds.
pub fn plot_at(tile: Tile) -> Plot? { numbers.get(tile) }

// How many steps the plot is from the shrine.
pub fn ring(plot: Plot) -> Int { rings[plot] }

// The sides to cross, one after another, to get from the shrine to the plot.
pub fn route_to(plot: Plot) -> List<Side> { sites[plot].route }

// The plot at the end of a route from the shrine, which has to end on the land.
pub fn follow(route: [Side]) -> Plot {
  var stance = Stance.origin()
  for side in route { stance = stance.across(side) }
  plot_at(stance.tile) else panic("the route ends in the wilds")
}

// The plots that share a side with this one.
pub fn neighbors(plot: Plot) -> [Plot] { neighbor_lists[plot] }

pub fn beside(plot: Plot, side: Side) -> Plot? { beyond_sides[plot][Int(side)] }

pub fn side_toward(from: Plot, to: Plot) -> Side? {
  Side.all.first_where(side => beside(from, side) == to)
}

pub fn touches_wilds(plot: Plot) -> Bool { neighbors(plot).size < 4 }

// The five plots round the corner between `side` and the next side, or none if any of them is wild.
pub fn round_corner(plot: Plot, side: Side) -> List<Plot>? {
  var found: List<Plot> = [plot]
  var next = try beside(plot, side)
  while next != plot {
    came_from = try side_toward(next, found[found.size - 1])
    found.push(next)
    next = try beside(next, came_from.opposite().next())
  }

  found
}

// Whichever side a plot is entered by, the walker stands just as the chart has it, but for a turn.
// So following the chart along any route ends on the tile that walking the plane would.
const routes_agree: Bool = plots.all(plot => Side.all.all(side => arrives_as_charted(plot, side)))

fn arrives_as_charted(plot: Plot, side: Side) -> Bool {
  arrival = sites[plot].stance.across(side)
  next = beside(plot, side) else return ring(plot) == radius
  Side.all.any(turn => sites[next].stance.facing(turn) == arrival)
}

const are_neighbors_mutual: Bool =
  plots.all(plot => { neighbors(plot).all(other => neighbors(other).has(plot)) })

// Ties are broken by this order.
const are_neighbors_in_side_order: Bool = plots.all(plot => {
  neighbors(plot) == [Side.ahead, :left, :behind, :right].filter_map(side => beside(plot, side))
})

const corners_have_five: Bool = plots.all(plot => Side.all.all(side => has_five(plot, side)))

fn has_five(plot: Plot, side: Side) -> Bool {
  // A corner can only reach into the wilds from the outer two rings.
  corner = round_corner(plot, side) else return ring(plot) >= radius - 1
  corner.size == 5 and Set.of(corner).size == 5
}

// The build works out each of these for every plot.
pub proof fn the_chart_is_sound() {
  claim sites.size == plot_count and numbers.size == plot_count
  claim routes_agree
  claim are_neighbors_mutual
  claim are_neighbors_in_side_order
  claim corners_have_five
}

pub proof fn sides_are_shared(plot: Plot, other: Plot) {
  claim neighbors(plot).has(other) == neighbors(other).has(plot)

  // This follows from what the build worked out for each of the two plots.
  the_chart_is_sound()
  prove plots[plot] == plot and plots[other] == other
  prove neighbors(plots[plot]).all(next => neighbors(next).has(plots[plot]))
  prove neighbors(plots[other]).all(next => neighbors(next).has(plots[other]))
}
