// Which towns have charters, and the rice that each has had.
import json { Json }
import ./towns { Town, town_count }

// A town is fed once it has had this many sacks.
pub const appetite = 300

const first_price = 50

pub data Account { has_charter: Bool = false, sacks: Size = 0 }
  where sacks <= appetite and (has_charter or sacks == 0)

pub Account is Json

// The accounts are in the order of the towns.
pub type Ledger { accounts: List<Account> }
  claim @accounts.size == town_count

pub Ledger is Json

pub fn Ledger.new() -> Ledger {
  claim every town: Town { not result.has_charter(town) }

  Ledger { accounts: List.filled(town_count, Account {}) }
}

pub fn Ledger.has_charter(self, town: Town) -> Bool { @accounts[Int(town)].has_charter }

pub fn Ledger.sacks(self, town: Town) -> Size {
  claim result <= if @has_charter(town) { 300 } else { 0 }

  @accounts[Int(town)].sacks
}

// What the next charter costs, whichever town it's for.
pub fn Ledger.price(self) -> Size {
  claim result
    == [50, 100, 200, 400, 800, 1600, 3200, 6400, 12800][@accounts.count(it => it.has_charter)]

  first_price << @accounts.count(it => it.has_charter)
}

pub fn Ledger.grant_charter(edit self, town: Town) { @accounts[Int(town)].has_charter = true }
