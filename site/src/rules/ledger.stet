// Which towns have charters, and the rice that each has had.
import json { Json }
import ./carriers { Delivery }
import ./survey { Survey }
import ./towns { Town, town_count }

// A town is fed once it has had this many sacks. The claims here and in lanterns.stet give the bare
// number, as they do for the prices, so that a slip in a constant fails their proofs.
pub const appetite = 300

const first_price = 50

pub data Account { has_charter: Bool = false, sacks: Size = 0 }
  where sacks <= appetite and (has_charter or sacks == 0)

pub Account is Json

// The accounts are in the order of the towns.
pub type Ledger { accounts: List<Account> }
  claim @accounts.size == town_count

pub Ledger is Json

pub fn Ledger.new() -> Ledger {
  claim every town: Town { not result.has_charter(town) }

  Ledger { accounts: List.filled(town_count, Account {}) }
}

pub fn Ledger.has_charter(self, town: Town) -> Bool { @accounts[Int(town)].has_charter }

pub fn Ledger.sacks(self, town: Town) -> Size {
  claim result <= if @has_charter(town) { 300 } else { 0 }

  @accounts[Int(town)].sacks
}

pub fn Ledger.is_fed(self, town: Town) -> Bool { @sacks(town) == appetite }
pub fn Ledger.is_hungry(self, town: Town) -> Bool { @has_charter(town) and not @is_fed(town) }

// What the next charter costs, whichever town it's for.
pub fn Ledger.price(self) -> Size {
  claim result
    == [50, 100, 200, 400, 800, 1600, 3200, 6400, 12800][@accounts.count(it => it.has_charter)]

  first_price << @accounts.count(it => it.has_charter)
}

pub fn Ledger.grant_charter(edit self, town: Town) { @accounts[Int(town)].has_charter = true }

// Gives a town what it wants of a load at its market, and returns the rest.
pub fn Ledger.feed(edit self, delivery: Delivery) -> Size {
  claim result <= delivery.sacks and result + total(self) == delivery.sacks + total(old self)
  claim every town: Town {
    has_been_offered(old self, self, town, sacks_at(delivery, town))
  }

  town = towns.behind_gate(delivery.granary) else return delivery.sacks
  if not @has_charter(town) { return delivery.sacks }
  taken = min(delivery.sacks, appetite - @sacks(town))
  @accounts[Int(town)].sacks += taken
  delivery.sacks - taken
}

// The rice that all the towns have had.
pub spec fn total(ledger: Ledger) -> Int { ledger.accounts.sum(account => Int(account.sacks)) }

pub spec fn sacks_at(delivery: Delivery, town: Town) -> Int {
  if delivery.granary == town.gate { delivery.sacks } else { 0 }
}

// A town with a charter takes all that it's offered, up to 300, and any other takes nothing.
pub spec fn has_been_offered(before: Ledger, after: Ledger, town: Town, sacks: Int) -> Bool {
  after.has_charter(town) == before.has_charter(town)
    and after.sacks(town)
      == if before.has_charter(town) { min(before.sacks(town) + sacks, 300) } else { 0 }
}

// The sacks a minute that are bound for the store.
pub fn store_rate(survey: Survey, hungry: [Town]) -> Int {
  carriers.sacks_a_minute_to(survey, granary => not hungry.any(town => town.gate == granary))
}

// The sacks a minute that are bound for a town's market.
pub fn town_rate(survey: Survey, town: Town) -> Int {
  carriers.sacks_a_minute_to(survey, granary => granary == town.gate)
}
