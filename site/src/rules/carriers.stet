// Each hamlet has a carrier, who takes rice to the nearest granary at one step a beat.
import math
import ./land { Plot, neighbors }
import ./survey { Survey }
import ./villages { Village }

pub const beats_a_minute = 60

pub type Errand = resting | carrying(sacks: Size) | returning

pub data Delivery { granary: Plot, sacks: Size }

pub type Carrier {
  pub readonly home: Plot,
  pub readonly here: Plot,
  pub readonly was_at: Plot,  // Where the carrier stood a beat ago.
  pub readonly errand: Errand = :resting,
  trail: List<Plot> = [],  // The plots from home up to the one before `here`.
}
  // The way that a carrier has come starts at home, and crosses only sides.
  claim (@trail.first() else @here) == @home
  claim every i in 1..@trail.size { neighbors(@trail[i - 1]).has(@trail[i]) }
  claim if @trail.last() is some(last) { neighbors(last).has(@here) }
  // A carrier never jumps, out or back, and rests only at home.
  claim @here == @was_at or neighbors(@was_at).has(@here)
  claim if @errand == :resting { @trail.is_empty() }

pub fn Carrier.new(home: Plot) -> Carrier { Carrier { home, here: home, was_at: home } }

// The way is chosen afresh at each step, so a new lane or granary is used at once.
fn Carrier.walk(edit self, survey: Survey) -> Delivery? {
  spec was = old self

  // Rice is handed over just when it has reached a granary, and only once.
  claim result
    == if was.errand is :carrying(sacks) and survey.layout.at(was.here) == :granary {
      some(Delivery { granary: was.here, sacks })
    } else {
      none
    }

  claim if result is not none { @errand == :returning }

  // Until then, each step is over a side, and is one step nearer to the nearest granary.
  claim if was.errand is :carrying(_)
      and survey.roads.count(was.here) is some(count)
      and count > 0 {
    @errand == was.errand
      and neighbors(was.here).has(@here)
      and survey.roads.count(@here) == count - 1
      and survey.roads.next(was.here) == @here
  }

  // The way home is the way that it came, a step at a time.
  claim if was.errand == :returning
      or (was.errand is :carrying(_) and survey.roads.next(was.here) is none) {
    @here == (was.trail.last() else @home) and @errand is not :carrying(_)
  }

  claim @home == was.home and @was_at == was.here

  @was_at = @here
  match @errand {
    :resting => {}
    :returning => if @trail.is_empty() { @errand = :resting } else { @step_back() }
    :carrying(_) if survey.roads.next(@here) is some(next) => {
      @trail.push(@here)
      @here = next
    }
    :carrying(sacks) => {
      @errand = :returning
      @step_back()
      if survey.layout.at(@was_at) == :granary { return Delivery { granary: @was_at, sacks } }
    }
  }

  none
}

fn Carrier.step_back(edit self) {
  proved require @was_at == @here

  proof land.sides_are_shared(@trail.last() else @home, @here)
  @here = @trail.pop() else @home
}

fn Carrier.is_stranded(self, survey: Survey) -> Bool {
  not (@trail + [@here]).all(plot => survey.layout.at(plot).is_walkable())
}

pub type Traffic { pub readonly carriers: Map<Plot, Carrier> = Map() }

pub fn Traffic.new() -> Traffic { Traffic {} }

// Moves every carrier on by one beat, and returns what reached the granaries.
pub fn Traffic.advance(edit self, survey: Survey) -> List<Delivery> {
  @forget_stranded(survey)
  for village in survey.villages { @send_out(village, survey) }

  var deliveries = List<Delivery>()
  for _, edit carrier in @carriers {
    if carrier.walk(survey) is some(delivery) { deliveries.push(delivery) }
  }

  deliveries
}

// A carrier whose way home has been cleared starts again from the hamlet, if that still stands.
fn Traffic.forget_stranded(edit self, survey: Survey) {
  @carriers.retain((home, carrier) => {
    survey.layout.at(home) == :hamlet and not carrier.is_stranded(survey)
  })
}

// A village's carriers wait until they're all home, and then set out together.
fn Traffic.send_out(edit self, village: Village, survey: Survey) {
  for home in village.hamlets { _ = @carriers.get_or_insert(home, Carrier(home)) }
  if village.hamlets.any(home => @carriers[home].errand != :resting) { return }
  for at, sacks in village.loads() {
    home = village.hamlets[at]
    if sacks > 0 and survey.roads.count(home) is not none {
      @carriers[home].errand = :carrying(sacks)
    }
  }
}

// What the whole land delivers in a minute if nothing is changed, to the nearest sack.
pub fn sacks_a_minute(survey: Survey) -> Int {
  math.sum_of(survey.villages, village => village_rate(village, survey)).round().to_int_clamped()
}

fn village_rate(village: Village, survey: Survey) -> F64 {
  var sacks = 0, longest = 0
  for at, load in village.loads() {
    steps = survey.roads.count(village.hamlets[at]) else continue
    if load > 0 { longest = max(longest, steps) }
    sacks += load
  }

  // A trip is the way there, the way back and a beat of rest.
  F64(sacks * beats_a_minute) / F64(2 * longest + 1)
}
