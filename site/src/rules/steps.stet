// Counts the steps from every plot to the nearest of some goals. Carriers, water, villages and the
// measuring cord all find their way by this.
import ./land { Plot, neighbors, plot_count, plots }

// Whether each plot can be walked over, and whether it's a goal.
pub type Terrain { pub readonly is_open: List<Bool>, pub readonly is_goal: List<Bool> }
  claim @is_open.size == plot_count and @is_goal.size == plot_count

pub fn Terrain.new(is_open: fn(Plot) -> Bool, is_goal: fn(Plot) -> Bool) -> Terrain {
  Terrain {
    is_open: List.filled_by(plot_count, plot => is_open(plot)),
    is_goal: List.filled_by(plot_count, plot => is_goal(plot)),
  }
}

// A way goes from neighbor to neighbor over open plots, and ends on a goal.
pub spec fn is_way(terrain: Terrain, way: [Plot]) -> Bool {
  way.size > 0 and terrain.is_goal[way[way.size - 1]] and every i in 1..way.size {
    terrain.is_open[way[i - 1]] and neighbors(way[i - 1]).has(way[i])
  }
}

// A goal counts 0, and any other plot that has a count is one step from a plot that counts one
// less.
spec fn leads_down(terrain: Terrain, counts: [Size?], plot: Plot) -> Bool {
  count = counts[plot] else return not terrain.is_goal[plot]
  if terrain.is_goal[plot] { return count == 0 }
  count > 0 and terrain.is_open[plot] and any next in neighbors(plot) { counts[next] == count - 1 }
}

// No neighbor that counts less than `limit` offers a shorter way.
spec fn has_no_shortcut(counts: [Size?], plot: Plot, limit: Int) -> Bool {
  every next in neighbors(plot) {
    if counts[next] is some(count) and count < limit {
      counts[plot] is some(own) and own <= count + 1
    }
  }
}

pub type Steps { pub readonly terrain: Terrain, counts: List<Size?>, limit: Int }
  claim @counts.size == plot_count
  claim every plot in 0..plot_count { leads_down(@terrain, @counts, plot) }
  claim every plot in 0..plot_count {
    if @counts[plot] is some(count) { count < @limit }
  }
  claim every plot in 0..plot_count {
    if @terrain.is_open[plot] { has_no_shortcut(@counts, plot, @limit) }
  }

pub fn Steps.new(take terrain: Terrain) -> Steps {
  claim result.terrain == terrain

  var counts: List<Size?> = terrain.is_goal.map(is_goal => if is_goal { some(0) } else { none })
  var farthest: Size = 0
  loop {
    // Every count so far is the length of a way.
    invariant every plot in 0..plot_count { leads_down(terrain, counts, plot) }

    // None is past the edge.
    invariant every plot in 0..plot_count {
      if counts[plot] is some(count) { count <= farthest }
    }

    // No plot inside the edge offers a shorter way.
    invariant every plot in 0..plot_count {
      if terrain.is_open[plot] { has_no_shortcut(counts, plot, farthest) }
    }

    if not spread(terrain, edit counts, farthest) { break }
    farthest += 1
  }

  Steps { terrain, counts, limit: farthest + 1 }
}

// Counts the open plots that are one step beyond those at `edge`. Returns whether there were any.
fn spread(terrain: Terrain, edit counts: List<Size?>, edge: Size) -> Bool {
  require counts.size == plot_count
  claim counts.size == plot_count
  claim every plot in 0..plot_count {
    if is_next(terrain, old counts, plot, edge) {
      result and counts[plot] == edge + 1
    } else {
      counts[plot] == (old counts)[plot]
    }
  }

  var has_spread = false
  for plot in 0..plot_count {
    if not terrain.is_open[plot] or counts[plot] is not none { continue }
    if neighbors(plot).any(next => counts[next] == edge) {
      counts[plot] = edge + 1
      has_spread = true
    }
  }

  has_spread
}

spec fn is_next(terrain: Terrain, counts: [Size?], plot: Plot, edge: Size) -> Bool {
  terrain.is_open[plot]
    and counts[plot] is none
    and any next in neighbors(plot) { counts[next] == edge }
}

// The number of steps to the nearest goal, or none if no way leads to one.
pub fn Steps.count(self, from: Plot) -> Size? {
  claim every way: List<Plot> {
    if is_way(@terrain, way) and way[0] == from { result is some(count) and count < way.size }
  } by {
    no_way_is_shorter(self, way)
  }

  @counts[from]
}

// The plot to step to for the nearest goal. It's none on a goal, and where no way leads to one.
pub fn Steps.next(self, from: Plot) -> Plot? {
  claim (result is none) == (@count(from) is none or @terrain.is_goal[from])
  claim if result is some(next) {
    @terrain.is_open[from]
      and neighbors(from).has(next)
      and @count(from) is some(count)
      and @count(next) == count - 1
  }

  // Of the neighbors that are as near to a goal, it's the first in the chart's order.
  claim if result is some(next) {
    result == neighbors(from).first_where(other => @count(other) == @count(next))
  }

  count = try @counts[from]
  neighbors(from).first_where(next => @counts[next] is some(less) and less + 1 == count)
}

// A shortest way to the nearest goal, with both its ends.
pub fn Steps.way(self, from: Plot) -> List<Plot>? {
  claim (result is none) == (@count(from) is none)
  claim if result is some(way) {
    is_way(@terrain, way) and way[0] == from and @count(from) == way.size - 1
  }

  // It breaks ties as `next` does, so the way that's shown is the way that's walked.
  claim if result is some(way) {
    every i in 1..way.size { @next(way[i - 1]) == way[i] }
  }

  total = try @counts[from]
  var way: List<Plot> = [from], here = from
  while @next(here) is some(next) {
    invariant way.size > 0 and way[0] == from and way[way.size - 1] == here
    invariant @counts[here] == total - (way.size - 1)
    invariant every i in 1..way.size {
      @terrain.is_open[way[i - 1]] and neighbors(way[i - 1]).has(way[i])
    }

    invariant every i in 1..way.size { @next(way[i - 1]) == way[i] }

    way.push(next)
    here = next
  }

  way
}

proof fn no_way_is_shorter(steps: Steps, way: [Plot]) {
  require is_way(steps.terrain, way)
  claim steps.counts[way[0]] is some(count) and count < way.size

  if way.size > 1 { no_way_is_shorter(steps, way[1..]) }
}

// The steps to one plot over any of the land, whatever is built on it.
pub fn overland_to(goal: Plot) -> Steps {
  claim is_overland_to(result, goal)

  Steps(Terrain(_ => true, plot => plot == goal))
}

// The count from a plot, in what `overland_to` gave.
pub fn distance(overland: Steps, plot: Plot) -> Int {
  overland.count(plot) else panic("the land is all of a piece")
}

pub spec fn is_overland_to(steps: Steps, goal: Plot) -> Bool {
  every plot in 0..plot_count {
    steps.terrain.is_open[plot] and steps.terrain.is_goal[plot] == (plot == goal)
  }
}

// No plot is in two groups, or twice in one.
pub spec fn are_apart(found: [List<Plot>]) -> Bool {
  every n, group in found {
    every i, plot in group {
      every m, other in found {
        every j, same in other {
          if same == plot { m == n and j == i }
        }
      }
    }
  }
}

// Splits the members into groups that are joined side to side.
pub fn groups(is_member: fn(Plot) -> Bool) -> List<List<Plot>> {
  claim every plot in 0..plot_count {
    is_member(plot) == any group in result { group.has(plot) }
  }

  claim are_apart(result)

  var found = List<List<Plot>>(), is_placed = List.filled(plot_count, false)
  for first in 0..plot_count {
    // The groups so far are apart, and hold just the plots that are placed.
    invariant is_placed.size == plot_count and are_apart(found)
    invariant every plot in 0..plot_count {
      is_placed[plot] == any group in found { group.has(plot) }
    }

    invariant every plot in 0..plot_count {
      if is_placed[plot] { is_member(plot) }
    }

    // No member has been passed over.
    invariant every plot in 0..first {
      if is_member(plot) { is_placed[plot] }
    }

    if is_placed[first] or not is_member(first) { continue }
    found.push(gather(first, is_member, edit is_placed))
  }

  found
}

// Places `first`, and all the members that are joined to it.
fn gather(first: Plot, is_member: fn(Plot) -> Bool, edit is_placed: List<Bool>) -> List<Plot> {
  proved require is_placed.size == plot_count and is_member(first) and not is_placed[first]
  claim is_placed.size == plot_count and result.has(first)
  claim every plot in 0..plot_count {
    is_placed[plot] == ((old is_placed)[plot] or result.has(plot))
  }

  claim every plot in result { is_member(plot) and not (old is_placed)[plot] }
  claim every i in 0..result.size {
    every j in 0..i { result[i] != result[j] }
  }

  var group: List<Plot> = [first], searched = 0
  is_placed[first] = true
  while searched < group.size {
    for next in neighbors(group[searched]) {
      if is_placed[next] or not is_member(next) { continue }
      is_placed[next] = true
      group.push(next)
    }

    searched += 1
  }

  group
}
