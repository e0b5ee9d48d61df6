// A measuring cord, pulled tight between two plots.
import ./land { Plot }
import ./steps { Steps, Terrain }

// `way_round` is the shortest way that comes no nearer to the shrine than the inner end is.
pub data Cord { way: List<Plot>, way_round: List<Plot>? } where way.size > 0

// A way over the land, from neighbor to neighbor.
spec fn joins(way: [Plot], from: Plot, to: Plot) -> Bool {
  way.size > 0
    and way[0] == from
    and way[way.size - 1] == to
    and every i in 1..way.size { land.neighbors(way[i - 1]).has(way[i]) }
}

pub fn Cord.new(from: Plot, to: Plot) -> Cord {
  // It's a shortest way, and none that's as short comes nearer to the shrine.
  claim joins(result.way, from, to)
  claim every other: List<Plot> {
    if joins(other, from, to) { other.size >= result.way.size }
  }

  claim every other: List<Plot> {
    if joins(other, from, to) and other.size == result.way.size {
      every plot in other { land.ring(plot) >= result.innermost_ring() }
    }
  }

  inner_end = min(land.ring(from), land.ring(to))
  outside = Steps(Terrain(plot => land.ring(plot) >= inner_end, plot => plot == to))
  way = steps.overland_to(to).way(from) else panic("the land is all of a piece")
  Cord { way, way_round: outside.way(from) }
}

pub proof fn is_the_same_from_either_end(a: Plot, b: Plot) {
  claim Cord(a, b).way == Cord(b, a).way.reversed()
  claim Cord(a, b).way_round == Cord(b, a).way_round?.reversed()
}

pub fn Cord.length(self) -> Int { @way.size - 1 }

pub fn Cord.innermost_ring(self) -> Int { @way.map(land.ring).min() else panic("a way has a plot") }

// How many rings nearer to the shrine the cord comes than either of its ends.
pub fn Cord.sag(self) -> Int {
  min(land.ring(@way[0]), land.ring(@way[@length()])) - @innermost_ring()
}

pub fn Cord.description(self) -> Text {
  if @sag() == 0 {
    return "It comes no nearer to the shrine than its inner end."
  }

  dip = if @innermost_ring() == 0 { "through the shrine" } else { "in to ring {@innermost_ring()}" }
  round =
    @way_round else return "It cuts {dip}. To go round instead, you'd have to leave your land."
  "It cuts {dip}. Going round instead takes {round.size - 1} steps."
}
