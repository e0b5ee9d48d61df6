// The eight towns beyond the border. Each trades through its gate, which is a plot in the last
// ring.
import ./land { Plot }
import ./layout { Layout }

// They're in the order of the alphabet. Ties and saved games both rely on that.
pub table Town | label: Str | gate: Plot {
  alder        | "Alder"    | 296
  bamboo       | "Bamboo"   | 381
  cedar        | "Cedar"    | 385
  dogwood      | "Dogwood"  | 466
  elm          | "Elm"      | 470
  fern         | "Fern"     | 551
  ginkgo       | "Ginkgo"   | 555
  hazel        | "Hazel"    | 269
}

pub const town_count = 8

pub fn behind_gate(plot: Plot) -> Town? {
  claim every town: Town { (result == town) == (town.gate == plot) }

  Town.all.first_where(town => town.gate == plot)
}

pub fn Town.has_market(self, layout: Layout) -> Bool { layout.at(@gate) == :granary }
