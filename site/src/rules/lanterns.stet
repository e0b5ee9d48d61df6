// Which towns have lit their lanterns, and what each needs next.
import ./ledger { Ledger }
import ./towns { Town }
import ./trade { Trade }

pub fn is_lit(ledger: Ledger, trade: Trade, town: Town) -> Bool {
  // The 300 is the rule's own figure. If this said `appetite`, it would share a slip in that.
  claim result
    == (ledger.sacks(town) == 300 and any other: Town {
      other != town and ledger.sacks(other) == 300 and trade.joins(town, other)
    })

  claim if result {
    ledger.has_charter(town) and trade.layout.at(town.gate) == :granary
  }

  ledger.is_fed(town) and Town.all.any(other => ledger.is_fed(other) and trade.joins(town, other))
}

pub fn is_festival(ledger: Ledger, trade: Trade) -> Bool {
  claim result == every town: Town {
    is_lit(ledger, trade, town) and every other: Town { other == town or trade.joins(town, other) }
  }

  Town.all.all(town => is_lit(ledger, trade, town) and first_cut_off(trade, town) is none)
}

fn first_cut_off(trade: Trade, town: Town) -> Town? {
  Town.all.first_where(other => other != town and not trade.joins(town, other))
}

pub type Need = charter | market | carriers | rice | partner | road_to(Town) | nothing

// A town is served if some carrier with a load chooses its market.
pub fn next_need(ledger: Ledger, trade: Trade, town: Town, is_served: Bool) -> Need {
  if not ledger.has_charter(town) { return :charter }
  if not town.has_market(trade.layout) { return :market }
  if ledger.is_hungry(town) {
    return if is_served { :rice } else { :carriers }
  }

  if not is_lit(ledger, trade, town) { return :partner }
  if first_cut_off(trade, town) is some(other) { :road_to(other) } else { :nothing }
}

pub fn Need.words(self) -> Text {
  match self {
    :charter => "Needs a charter"
    :market => "Needs a market"
    :carriers => "Needs carriers"
    :rice => "Needs more rice"
    :partner => "Needs a road to a fed town"
    :road_to(other) => "Lit. Needs a road to {other.label}"
    :nothing => "Lit, and joined to all"
  }
}
