// Each hamlet has a carrier, who takes rice to the nearest granary at one step a beat.
import json { Json }
import math
import ./land { Plot, neighbors, plot_count }
import ./survey { Survey }
import ./villages { Village }

part traffic

pub const beats_a_minute = 60

pub type Errand = resting | carrying(sacks: Size) | returning
pub Errand is Json

pub data Delivery { granary: Plot, sacks: Size }

pub type Carrier {
  pub readonly home: Plot,
  pub readonly here: Plot,
  pub readonly was_at: Plot,  // Where the carrier stood a beat ago.
  pub readonly errand: Errand = :resting,
  trail: List<Plot> = [],  // The plots from home up to the one before `here`.
}
  // The way that a carrier has come starts at home, and crosses only sides.
  claim (@trail.first() else @here) == @home
  claim every i in 1..@trail.size { neighbors(@trail[i - 1]).has(@trail[i]) }
  claim if @trail.last() is some(last) { neighbors(last).has(@here) }
  // A carrier never jumps, out or back, and rests only at home.
  claim @here == @was_at or neighbors(@was_at).has(@here)
  claim if @errand == :resting { @trail.is_empty() }

pub Carrier is Json

pub fn Carrier.new(home: Plot) -> Carrier { Carrier { home, here: home, was_at: home } }

// Whether the carrier's hamlet and all of the way back to it still stand.
spec fn can_go_on(carrier: Carrier, survey: Survey) -> Bool {
  survey.layout.at(carrier.home) == :hamlet
    and survey.roads.terrain.is_open[carrier.here]
    and every plot in carrier.trail { survey.roads.terrain.is_open[plot] }
}

// A beat takes a loaded carrier one step along the road, and any other one step back toward home.
spec fn has_moved_once(start: Carrier, end: Carrier, survey: Survey) -> Bool {
  end.was_at == start.here
    and if end.errand is :carrying(_) {
      survey.roads.next(start.here) == end.here and end.trail == start.trail + [start.here]
    } else if start.trail.is_empty() {
      end.here == start.here and end.trail.is_empty()
    } else {
      start.trail == end.trail + [end.here]
    }
}

// A load is carried for as long as the road leads on, and then the carrier goes home to rest.
spec fn errand_after(start: Carrier, survey: Survey) -> Errand {
  match start.errand {
    :carrying(_) => if survey.roads.next(start.here) is none { :returning } else { start.errand }
    :returning => if start.trail.is_empty() { :resting } else { :returning }
    :resting => :resting
  }
}

// The way is chosen afresh at each step, so a new lane or granary is used at once.
fn Carrier.walk(edit self, survey: Survey) -> Delivery? {
  spec was = old self

  // Rice is handed over just when it has reached a granary, and only once.
  claim result
    == if was.errand is :carrying(sacks) and survey.layout.at(was.here) == :granary {
      some(Delivery { granary: was.here, sacks })
    } else {
      none
    }

  claim if result is not none { @errand == :returning }

  // Until then, each step is over a side, and is one step nearer to the nearest granary.
  claim if was.errand is :carrying(_)
      and survey.roads.count(was.here) is some(count)
      and count > 0 {
    @errand == was.errand
      and neighbors(was.here).has(@here)
      and survey.roads.count(@here) == count - 1
      and survey.roads.next(was.here) == @here
  }

  // Loaded or not, it moves once and stays on the roads.
  claim @home == was.home and has_moved_once(was, self, survey)
  claim @errand == errand_after(was, survey)
  claim if can_go_on(was, survey) { can_go_on(self, survey) }

  @was_at = @here
  match @errand {
    :resting => {}
    :returning => if @trail.is_empty() { @errand = :resting } else { @step_back() }
    :carrying(_) if survey.roads.next(@here) is some(next) => {
      @trail.push(@here)
      @here = next
    }
    :carrying(sacks) => {
      @errand = :returning
      @step_back()
      if survey.layout.at(@was_at) == :granary { return Delivery { granary: @was_at, sacks } }
    }
  }

  none
}

fn Carrier.step_back(edit self) {
  proved require @was_at == @here

  proof land.sides_are_shared(@trail.last() else @home, @here)
  @here = @trail.pop() else @home
}

fn Carrier.is_stranded(self, survey: Survey) -> Bool {
  claim result == not can_go_on(self, survey)

  survey.layout.at(@home) != :hamlet
    or not (@trail + [@here]).all(plot => survey.layout.at(plot).is_walkable())
}

// What the whole land delivers in a minute if nothing is changed, to the nearest sack.
pub fn sacks_a_minute(survey: Survey) -> Int { sacks_a_minute_to(survey, _ => true) }

// The same, for just some of the granaries.
pub fn sacks_a_minute_to(survey: Survey, is_counted: fn(Plot) -> Bool) -> Int {
  math
    .sum_of(survey.villages, village => village_rate(village, survey, is_counted))
    .round()
    .to_int_clamped()
}

fn village_rate(village: Village, survey: Survey, is_counted: fn(Plot) -> Bool) -> F64 {
  var sacks = 0, longest = 0
  for at, load in village.loads() {
    way = survey.roads.way(village.hamlets[at]) else continue
    steps = way.size - 1
    if load > 0 { longest = max(longest, steps) }
    if is_counted(way[steps]) { sacks += load }
  }

  // A trip is the way there, the way back and a beat of rest.
  F64(sacks * beats_a_minute) / F64(2 * longest + 1)
}
