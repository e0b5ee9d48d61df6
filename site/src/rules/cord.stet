// A measuring cord, pulled tight between two plots.
import ./land { Plot }
import ./steps { Steps, Terrain }

// `way_round` is the shortest way that comes no nearer to the shrine than the inner end is.
pub data Cord { way: List<Plot>, way_round: List<Plot>? } where way.size > 0

pub fn Cord.new(from: Plot, to: Plot) -> Cord {
  inner_end = min(land.ring(from), land.ring(to))
  outside = Steps(Terrain(plot => land.ring(plot) >= inner_end, plot => plot == to))
  way = steps.overland_to(to).way(from) else panic("the land is all of a piece")
  Cord { way, way_round: outside.way(from) }
}

pub fn Cord.length(self) -> Int { @way.size - 1 }

pub fn Cord.innermost_ring(self) -> Int { @way.map(land.ring).min() else panic("a way has a plot") }

// How many rings nearer to the shrine the cord comes than either of its ends.
pub fn Cord.sag(self) -> Int {
  min(land.ring(@way[0]), land.ring(@way[@length()])) - @innermost_ring()
}

pub fn Cord.description(self) -> Text {
  if @sag() == 0 {
    return "It comes no nearer to the shrine than its inner end."
  }

  dip = if @innermost_ring() == 0 { "through the shrine" } else { "in to ring {@innermost_ring()}" }
  round =
    @way_round else return "It cuts {dip}. To go round instead, you'd have to leave your land."
  "It cuts {dip}. Going round instead takes {round.size - 1} steps."
}
