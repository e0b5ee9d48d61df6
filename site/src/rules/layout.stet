// What stands on each plot.
import json { Json }
import ../plane/tiling { Side }
import ./land { Plot, plot_count }

pub table Piece | label: Str | cost: Size {
  meadow        | "Meadow"   | 0
  paddy         | "Paddy"    | 3
  canal         | "Canal"    | 2
  lane          | "Lane"     | 1
  bridge        | "Bridge"   | 3
  hamlet        | "Hamlet"   | 12
  granary       | "Granary"  | 25
  hedge         | "Hedge"    | 2
}

pub Piece is Json

// The shrine stands in the first of these.
const springs: List<Plot> = [0, 40, 58, 71, 103, 124, 148, 160, 211, 240]

pub fn is_spring(plot: Plot) -> Bool { springs.has(plot) }

pub fn Piece.is_walkable(self) -> Bool { self is :lane | :bridge | :hamlet | :granary }
pub fn Piece.is_channel(self) -> Bool { self is :canal | :bridge }

// What a plot holds once `piece` is laid on it, or none if something is in the way.
pub table laid_over(existing: Piece, piece: Piece) -> Piece? {
  :meadow | _      => piece
  :canal  | :lane  => :bridge
  :lane   | :canal => :bridge
  _       | _      => none
}

pub type Layout { pub readonly pieces: List<Piece> }
  claim @pieces.size == plot_count
  claim every plot in 0..plot_count {
    if is_spring(plot) { @pieces[plot] == :meadow }
  }

pub Layout is Json

pub fn Layout.empty() -> Layout { Layout { pieces: List.filled(plot_count, Piece.meadow) } }

pub fn Layout.at(self, plot: Plot) -> Piece { @pieces[plot] }

pub fn Layout.cost(self) -> Int { @pieces.sum(piece => Int(piece.cost)) }

pub fn Layout.put(edit self, plot: Plot, piece: Piece) {
  require not is_spring(plot)

  @pieces[plot] = piece
}

pub fn Layout.put_all(edit self, piece: Piece, plots: [Plot]) {
  for plot in plots { @put(plot, piece) }
}

// Changes the plots on which `from` and `to` differ, to be as `to` has them.
pub fn Layout.copy_changes(edit self, from: Layout, to: Layout) {
  claim every plot in 0..plot_count {
    @at(plot) == if from.at(plot) == to.at(plot) { (old self).at(plot) } else { to.at(plot) }
  }

  for plot in 0..plot_count {
    if from.at(plot) != to.at(plot) { @pieces[plot] = to.at(plot) }
  }
}

// A new estate has two hamlets side by side, whose lanes set out in the same direction.
pub fn Layout.starter() -> Layout {
  var layout = Layout.empty()
  layout.put_all(:paddy, [1, 2, 5, 8])
  layout.put_all(:canal, [3, 11])
  for (first, second) in [(Side.ahead, Side.left), (:left, :right)] {
    layout.put(land.follow([first, second]), :hamlet)
    layout.put(land.follow([first, second, :ahead]), :lane)
    layout.put(land.follow([first, second, :ahead, :ahead]), :lane)
    layout.put(land.follow([first, second, :ahead, :ahead, :ahead]), :granary)
  }

  layout
}
