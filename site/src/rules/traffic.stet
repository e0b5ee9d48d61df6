// All the carriers together, and what one beat does to them.
part of carriers

pub type Traffic { pub readonly carriers: Map<Plot, Carrier> = Map() }
  claim every home, carrier in @carriers { carrier.home == home }

pub Traffic is Json

pub fn Traffic.new() -> Traffic { Traffic {} }

// How a hamlet's carrier begins a beat: as the last one left it, or else afresh at home.
spec fn at_start(traffic: Traffic, survey: Survey, home: Plot) -> Carrier {
  if traffic.carriers.get(home) is some(carrier) and can_go_on(carrier, survey) {
    carrier
  } else {
    Carrier(home)
  }
}

// Whether the carrier of one of a village's hamlets has rice to take, and a way to take it.
spec fn has_work(village: Village, at: Size, survey: Survey) -> Bool {
  village.loads()[at] > 0 and survey.roads.count(village.hamlets[at]) is not none
}

spec fn is_resting(traffic: Traffic, village: Village, survey: Survey) -> Bool {
  every home in village.hamlets { at_start(traffic, survey, home).errand == :resting }
}

// The sacks that a carrier has brought to a granary, and has yet to hand over.
spec fn sacks_brought(carrier: Carrier, survey: Survey) -> Int {
  if carrier.errand is :carrying(sacks) and survey.layout.at(carrier.here) == :granary {
    sacks
  } else {
    0
  }
}

// A carrier who has to start afresh loses the load.
spec fn sacks_due(traffic: Traffic, survey: Survey) -> Int {
  traffic.carriers.values()
    .filter(carrier => can_go_on(carrier, survey))
    .sum(carrier => sacks_brought(carrier, survey))
}

spec fn errand_of(traffic: Traffic, home: Plot) -> Errand? { traffic.carriers.get(home)?.errand }

// Moves every carrier on by one beat, and returns what reached the granaries.
pub fn Traffic.advance(edit self, survey: Survey) -> List<Delivery> {
  // Each hamlet has one carrier, who moves once and stays on the roads.
  claim every plot in 0..plot_count { @carriers.has(plot) == (survey.layout.at(plot) == :hamlet) }
  claim every home, carrier in @carriers {
    has_moved_once(at_start(old self, survey, home), carrier, survey) and can_go_on(carrier, survey)
  }

  // A village sets out just when all its carriers are resting. Nobody else picks up rice.
  claim every village in survey.villages {
    every at, home in village.hamlets {
      if is_resting(old self, village, survey) and has_work(village, at, survey) {
        errand_of(self, home) == :carrying(village.loads()[at])
      } else {
        errand_of(self, home) == errand_after(at_start(old self, survey, home), survey)
      }
    }
  }

  // What's delivered is just the rice that had reached a granary.
  claim result.sum(delivery => Int(delivery.sacks)) == sacks_due(old self, survey)
  claim every delivery in result { survey.layout.at(delivery.granary) == :granary }

  @muster(survey)
  spec mustered = self

  // A hamlet isn't a granary, so a carrier who's sent out has a first step to take.
  prove every village in survey.villages {
    every home in village.hamlets {
      (survey.roads.next(home) is none) == (survey.roads.count(home) is none)
    }
  }

  @send_out_villages(survey)

  // The beat's claim and `is_sent_out` mean the same by a village that's at rest.
  prove every village in survey.villages {
    is_resting(old self, village, survey)
      == every home in village.hamlets { errand_of(mustered, home) == :resting }
  }

  @walk_all(survey)
}

spec fn is_sent_out(before: Traffic, after: Traffic, village: Village, survey: Survey) -> Bool {
  all_rest = every home in village.hamlets { errand_of(before, home) == :resting }
  every at, home in village.hamlets {
    if all_rest and has_work(village, at, survey) {
      errand_of(after, home) == :carrying(village.loads()[at])
    } else {
      errand_of(after, home) == errand_of(before, home)
    }
  }
}

spec fn sacks_waiting(traffic: Traffic, survey: Survey) -> Int {
  traffic.carriers.values().sum(carrier => sacks_brought(carrier, survey))
}

spec fn is_unmoved(before: Traffic, after: Traffic) -> Bool {
  every home in 0..plot_count {
    after.carriers.get(home)?.here == before.carriers.get(home)?.here
      and after.carriers.get(home)?.trail == before.carriers.get(home)?.trail
  }
}

// A carrier whose way home has been cleared starts again from the hamlet, if that still stands.
fn Traffic.muster(edit self, survey: Survey) {
  claim every plot in 0..plot_count { @carriers.has(plot) == (survey.layout.at(plot) == :hamlet) }
  claim every home, carrier in @carriers { carrier == at_start(old self, survey, home) }
  claim every _, carrier in @carriers { can_go_on(carrier, survey) }
  claim sacks_waiting(self, survey) == sacks_due(old self, survey)

  @carriers.retain((_, carrier) => not carrier.is_stranded(survey))
  for home in 0..plot_count {
    invariant every plot in 0..plot_count {
      @carriers.has(plot)
        == (survey.layout.at(plot) == :hamlet
          and (plot < home
            or (old @carriers).get(plot) is some(carrier) and can_go_on(carrier, survey)))
    }

    invariant every plot, carrier in @carriers { carrier == at_start(old self, survey, plot) }
    invariant sacks_waiting(self, survey) == sacks_due(old self, survey)

    if survey.layout.at(home) == :hamlet { _ = @carriers.get_or_insert(home, Carrier(home)) }
  }
}

fn Traffic.send_out_villages(edit self, survey: Survey) {
  proved require every plot in 0..plot_count {
    @carriers.has(plot) == (survey.layout.at(plot) == :hamlet)
  }

  claim is_unmoved(old self, self)
    and sacks_waiting(self, survey) == sacks_waiting(old self, survey)
  claim every village in survey.villages { is_sent_out(old self, self, village, survey) }

  for number, village in survey.villages {
    invariant is_unmoved(old self, self)
    invariant every n in 0..number { is_sent_out(old self, self, survey.villages[n], survey) }
    invariant every n in number..survey.villages.size {
      every home in survey.villages[n].hamlets {
        errand_of(self, home) == errand_of(old self, home)
      }
    }

    @send_out(village, survey)
  }
}

// A village's carriers wait until they're all home, and then set out together.
fn Traffic.send_out(edit self, village: Village, survey: Survey) {
  proved require every home in village.hamlets {
    @carriers.has(home) and survey.layout.at(home) == :hamlet
  }

  proved require every i in 0..village.hamlets.size {
    every j in 0..i { village.hamlets[i] != village.hamlets[j] }
  }

  claim is_unmoved(old self, self)
    and sacks_waiting(self, survey) == sacks_waiting(old self, survey)
  claim is_sent_out(old self, self, village, survey)
  claim every home in 0..plot_count {
    village.hamlets.has(home) or errand_of(self, home) == errand_of(old self, home)
  }

  if village.hamlets.any(home => @carriers[home].errand != :resting) { return }
  for at, sacks in village.loads() {
    invariant sacks_waiting(self, survey) == sacks_waiting(old self, survey)
    invariant every home in 0..plot_count {
      village.hamlets[..at].has(home) or errand_of(self, home) == errand_of(old self, home)
    }

    invariant every i in 0..at {
      errand_of(self, village.hamlets[i])
        == if has_work(village, i, survey) {
          Errand.carrying(village.loads()[i])
        } else {
          Errand.resting
        }
    }

    home = village.hamlets[at]
    if sacks > 0 and survey.roads.count(home) is not none {
      prove errand_of(self, home) == :resting
      prove sacks_brought(@carriers[home], survey) == 0
      @carriers[home].errand = :carrying(sacks)
      prove sacks_brought(@carriers[home], survey) == 0
    }
  }
}

fn Traffic.walk_all(edit self, survey: Survey) -> List<Delivery> {
  claim every plot in 0..plot_count { @carriers.has(plot) == (old @carriers).has(plot) }
  claim every home, carrier in @carriers {
    has_moved_once((old @carriers)[home], carrier, survey)
      and carrier.errand == errand_after((old @carriers)[home], survey)
      and if can_go_on((old @carriers)[home], survey) { can_go_on(carrier, survey) }
  }

  claim result.sum(delivery => Int(delivery.sacks)) == sacks_waiting(old self, survey)
  claim every delivery in result { survey.layout.at(delivery.granary) == :granary }

  var deliveries = List<Delivery>()
  for _, edit carrier in @carriers {
    invariant deliveries.sum(delivery => Int(delivery.sacks))
        + _rest.entry_list().sum(entry => sacks_brought(entry.value, survey))
      == sacks_waiting(old self, survey)

    if carrier.walk(survey) is some(delivery) { deliveries.push(delivery) }
  }

  deliveries
}
