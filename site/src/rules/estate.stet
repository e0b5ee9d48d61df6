// The player's buildings and rice. Clearing a plot gives back all that it cost, so the rice in
// store is always the estate's worth less the cost of what's standing.
import json { Json }
import ./land { Plot, plot_count }
import ./layout { Layout, Piece, is_spring, laid_over }

const first_rice = 30

pub type Refusal = spring | occupied(Piece) | too_poor(cost: Int)

// `worth` is the rice in store and the cost of all that's built, together.
pub type Estate { pub readonly layout: Layout, pub readonly worth: Int }
  // The player is never in debt.
  claim @layout.pieces.sum(piece => Int(piece.cost)) <= @worth

// Saved games keep the name that it had before charters could be paid out of it.
pub Estate is Json { worth as "earned" }

pub fn Estate.new(take layout: Layout) -> Estate {
  claim result.layout == layout and result.rice() == first_rice

  worth = layout.cost() + first_rice
  Estate { layout, worth }
}

pub fn Estate.rice(self) -> Int {
  claim result >= 0 and result + @layout.pieces.sum(piece => Int(piece.cost)) == @worth

  @worth - @layout.cost()
}

// Why the piece can't be laid on the plot, or none if it can.
pub fn Estate.refusal(self, plot: Plot, piece: Piece) -> Refusal? {
  if is_spring(plot) { return :spring }
  existing = @layout.at(plot)
  laid = laid_over(existing, piece) else return :occupied(existing)
  cost = Int(laid.cost) - existing.cost
  if cost > @rice() { :too_poor(cost) } else { none }
}

pub fn Estate.lay(edit self, plot: Plot, piece: Piece) -> Refusal? {
  spec before = old @layout.at(plot)
  spec makes_bridge = (before == :lane and piece == :canal) or (before == :canal and piece == :lane)

  // It's refused for just these reasons, and then nothing changes.
  claim result
    == if is_spring(plot) {
      some(Refusal.spring)
    } else if before != :meadow and not makes_bridge {
      some(Refusal.occupied(before))
    } else if piece.cost > old @rice() {
      some(Refusal.too_poor(piece.cost))
    } else {
      none
    }

  claim if result is not none { identical(self, old self) }
  claim keeps_all_but(old self, self, plot)

  // Otherwise the player pays for the piece that was chosen, even where it makes a bridge.
  claim if result is none {
    @layout.at(plot) == (if makes_bridge { Piece.bridge } else { piece })
      and @rice() == old @rice() - piece.cost
  }

  // A stroke that comes to the plot again finds it taken, and so pays just once.
  claim if result is none and piece != :meadow { @refusal(plot, piece) is some(:occupied(_)) }

  // Laying never destroys anything, cuts a road, stops water or makes rice.
  claim before == :meadow
    or @layout.at(plot) == before
    or (before is :lane | :canal and @layout.at(plot) == :bridge)
  claim if before.is_walkable() { @layout.at(plot).is_walkable() }
  claim if before.is_channel() { @layout.at(plot).is_channel() }
  claim 0 <= @rice() <= old @rice()

  if @refusal(plot, piece) is some(refusal) { return refusal }
  @layout.put(plot, laid_over(@layout.at(plot), piece) else panic("it wasn't refused"))
  none
}

pub fn Estate.clear(edit self, plot: Plot) {
  claim @layout.at(plot) == :meadow and @rice() == old @rice() + old @layout.at(plot).cost
  claim keeps_all_but(old self, self, plot)

  if not is_spring(plot) { @layout.put(plot, :meadow) }
}

spec fn keeps_all_but(before: Estate, after: Estate, changed: Plot) -> Bool {
  after.worth == before.worth and every plot in 0..plot_count {
    plot == changed or after.layout.at(plot) == before.layout.at(plot)
  }
}

pub fn Estate.earn(edit self, sacks: Size) {
  claim @layout == old @layout and @rice() == old @rice() + sacks

  @worth += sacks
}

pub fn Estate.pay(edit self, sacks: Size) {
  proved require sacks <= @rice()
  claim @layout == old @layout and @rice() == old @rice() - sacks

  @worth -= sacks
}

// Goes back to an earlier layout, and keeps the rice that has been earned since.
pub fn Estate.restore(edit self, layout: Layout) {
  claim @worth == old @worth
  claim @layout == if layout.cost() <= @worth { layout } else { old @layout }

  if layout.cost() <= @worth { @layout = layout }
}
