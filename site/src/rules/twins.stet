// Twin lanes begin at two hamlets that stand side by side, and run straight in the same direction.
// On flat land they would stay one step apart.
import ./carriers { Carrier }
import ./land { Plot, side_toward }
import ./steps
import ./survey { Survey }

// Where the two carriers stand after the same number of steps, and how many steps lie between them.
pub data Rung { left: Plot, right: Plot, gap: Size }

// The first rung is the two hamlets, and the last is where either way turns or ends.
pub data Twins { rungs: List<Rung> } where rungs.size > 1

pub fn Twins.widest_gap(self) -> Size { @rungs[@rungs.size - 1].gap }

// The steps between two carriers who are a fraction of the way through a step. It's none unless
// they're abreast on these lanes.
pub fn Twins.gap_between(self, left: Carrier, right: Carrier, fraction: F64) -> Size? {
  nearest = if fraction < 0.5 { (left.was_at, right.was_at) } else { (left.here, right.here) }
  @rungs.first_where(rung => (rung.left, rung.right) == nearest)?.gap
}

// Every pair that carriers walk, with the one that drifts farthest apart first.
pub fn find(survey: Survey) -> List<Twins> {
  var found = List<Twins>()
  for left in land.plots.filter(plot => survey.load_of(plot) > 0) {
    for right in land.neighbors(left) {
      if survey.load_of(right) > 0 and pair(survey, left, right) is some(twins) {
        found.push(twins)
      }
    }
  }

  found.sorted_by(twins => -Int(twins.widest_gap()))
}

fn pair(survey: Survey, left: Plot, right: Plot) -> Twins? {
  (left_way, right_way) = (try survey.roads.way(left), try survey.roads.way(right))
  sets_out_abreast = (try side_toward(left, right)).next() == side_toward(left, left_way[1])
    and (try side_toward(right, right_way[1])).next() == side_toward(right, left)
  if not sets_out_abreast { return none }

  length = min(straight_part(left_way), straight_part(right_way))
  Twins { rungs: List.filled_by(length, at => measure(left_way[at], right_way[at])) }
}

fn measure(left: Plot, right: Plot) -> Rung {
  Rung { left, right, gap: steps.distance(steps.overland_to(left), right) }
}

// How many plots of a way come before its first turn, counting the one that it turns on.
fn straight_part(way: [Plot]) -> Size {
  for at in 1..way.size - 1 {
    straight_on = side_toward(way[at], way[at - 1])?.opposite()
    if side_toward(way[at], way[at + 1]) != straight_on { return at + 1 }
  }

  way.size
}
