// A measuring cord, pulled tight between two plots.
import ./land { Plot }
import ./steps { Steps, Terrain, distance }

// `way_round` is the shortest way that comes no nearer to the shrine than the inner end is.
pub data Cord { way: List<Plot>, way_round: List<Plot>? } where way.size > 0

// A way over the land, from neighbor to neighbor.
spec fn joins(way: [Plot], from: Plot, to: Plot) -> Bool {
  way.size > 0
    and way[0] == from
    and way[way.size - 1] == to
    and every i in 1..way.size { land.neighbors(way[i - 1]).has(way[i]) }
}

pub fn Cord.new(from: Plot, to: Plot) -> Cord {
  // It's a shortest way, and none that's as short comes nearer to the shrine.
  claim joins(result.way, from, to)
  claim every other: List<Plot> {
    if joins(other, from, to) { other.size >= result.way.size }
  }

  claim every other: List<Plot> {
    if joins(other, from, to) and other.size == result.way.size {
      every plot in other { land.ring(plot) >= result.innermost_ring() }
    }
  }

  // Ties are always broken from the same end.
  (low, high) = (min(from, to), max(from, to))
  (way, round) = (deepest_way(low, high), way_round(low, high))
  if from == low { return Cord { way, way_round: round } }

  // Turned round, any way between the pegs is one that `deepest_way` had to beat.
  proof can_be_walked_back(way, low, high)
  prove every other: List<Plot> {
    if joins(other, from, to) { joins(other.reversed(), low, high) }
  } by {
    can_be_walked_back(other, from, to)
  }

  Cord { way: way.reversed(), way_round: round?.reversed() }
}

pub proof fn is_the_same_from_either_end(a: Plot, b: Plot) {
  claim if Cord(a, b) returns there {
    if Cord(b, a) returns back {
      there.way == back.way.reversed() and there.way_round == back.way_round?.reversed()
    }
  }
}

// Goes by the innermost of the plots that cost no detour.
fn deepest_way(from: Plot, to: Plot) -> List<Plot> {
  claim joins(result, from, to)
  claim if from == to { result == [from] }
  claim any turn in result {
    every other: List<Plot> {
      if joins(other, from, to) { is_no_better(other, result.size, turn) }
    }
  }

  (back, ahead) = (steps.overland_to(from), steps.overland_to(to))
  turn = land.plots.min_by(plot => (distance(back, plot) + distance(ahead, plot), land.ring(plot)))
    else panic("the land has a plot")
  (first_leg, second_leg) = (way_to_goal(back, turn), way_to_goal(ahead, turn))
  proof can_be_walked_back(first_leg, turn, from)
  way = first_leg.reversed() + second_leg[1..]

  // Each plot of any other way could have been the turn, and was no better.
  prove every other: List<Plot> {
    if joins(other, from, to) { is_no_better(other, way.size, turn) }
  } by {
    prove every at in 0..other.size {
      other.size > way.size or (other.size == way.size and land.ring(other[at]) >= land.ring(turn))
    } by {
      costs_no_more(other, at, back, ahead)
      prove land.plots[other[at]] == other[at]
    }
  }

  // Staying put is a way too.
  prove joins([from], from, from)
  way
}

spec fn is_no_better(other: [Plot], size: Int, turn: Plot) -> Bool {
  other.size >= size and every plot in other {
    if other.size == size { land.ring(plot) >= land.ring(turn) }
  }
}

proof fn can_be_walked_back(way: [Plot], from: Plot, to: Plot) {
  require joins(way, from, to)
  claim joins(way.reversed(), to, from)

  prove every i in 1..way.size { land.neighbors(way[i]).has(way[i - 1]) } by {
    land.sides_are_shared(way[i], way[i - 1])
  }
}

// A plot's steps to the two ends of a way that passes it add up to no more than that way's length.
proof fn costs_no_more(way: [Plot], at: Int, back: Steps, ahead: Steps) {
  require 0 <= at < way.size and joins(way, way[0], way[way.size - 1])
  require steps.is_overland_to(back, way[0]) and steps.is_overland_to(ahead, way[way.size - 1])
  claim back.count(way[at]) is some(count) and count <= at
  claim ahead.count(way[at]) is some(count) and count < way.size - at

  // From that plot, the way leads back to one end and on to the other.
  can_be_walked_back(way[..at + 1], way[0], way[at])
  prove steps.is_way(back.terrain, way[..at + 1].reversed())
  prove steps.is_way(ahead.terrain, way[at..])
}

fn way_to_goal(overland: Steps, plot: Plot) -> List<Plot> {
  overland.way(plot) else panic("the land is all of a piece")
}

fn way_round(from: Plot, to: Plot) -> List<Plot>? {
  claim if from == to { result is some(way) and way == [from] }

  inner_end = min(land.ring(from), land.ring(to))
  Steps(Terrain(plot => land.ring(plot) >= inner_end, plot => plot == to)).way(from)
}

pub fn Cord.length(self) -> Int { @way.size - 1 }

pub fn Cord.innermost_ring(self) -> Int { @way.map(land.ring).min() else panic("a way has a plot") }

// How many rings nearer to the shrine the cord comes than either of its ends.
pub fn Cord.sag(self) -> Int {
  min(land.ring(@way[0]), land.ring(@way[@length()])) - @innermost_ring()
}

pub fn Cord.description(self) -> Text {
  if @sag() == 0 {
    return "It comes no nearer to the shrine than its inner end."
  }

  dip = if @innermost_ring() == 0 { "through the shrine" } else { "in to ring {@innermost_ring()}" }
  round =
    @way_round else return "It cuts {dip}. To go round instead, you'd have to leave your land."
  "It cuts {dip}. Going round instead takes {round.size - 1} steps."
}
