// The endless tiling by squares, five to a corner.
//
// The plane is the hyperboloid t² - φ(x² + y²) = 1, and a tile is known by the exact coordinates of
// its center. Nothing records how a tile was reached, so two routes to it give equal values.
import ./golden { Golden, product_ones, product_phis }

pub data Vector { t: Golden = Golden {}, x: Golden = Golden {}, y: Golden = Golden {} }

pub type Tile = Vector

// The sides of a tile, counterclockwise, for someone who stands on it.
pub type Side = ahead | left | behind | right

pub table Side.next(self) -> Side {
  :ahead  => :left
  :left   => :behind
  :behind => :right
  :right  => :ahead
}

pub fn Side.opposite(self) -> Side { @next().next() }

fn Vector.plus(self, other: Vector) -> Vector {
  Vector { t: @t.plus(other.t), x: @x.plus(other.x), y: @y.plus(other.y) }
}

fn Vector.negated(self) -> Vector { Vector { t: @t.negated(), x: @x.negated(), y: @y.negated() } }

fn Vector.times_phi(self) -> Vector {
  Vector { t: @t.times_phi(), x: @x.times_phi(), y: @y.times_phi() }
}

// Whether the hyperboloid's inner product of two vectors is `ones` + `phis` φ.
spec fn has_product(a: Vector, b: Vector, ones: Int, phis: Int) -> Bool {
  space_ones = product_ones(a.x, b.x) + product_ones(a.y, b.y)
  space_phis = product_phis(a.x, b.x) + product_phis(a.y, b.y)
  product_ones(a.t, b.t) - space_phis == ones
    and product_phis(a.t, b.t) - space_ones - space_phis == phis
}

// Someone who stands on a tile and faces one of its sides.
pub type Stance { pub readonly tile: Tile, ahead: Vector, left: Vector }
  // The tile is on the plane, and the two directions lie along the plane, at right angles.
  claim has_product(@tile, @tile, 1, 0)
  claim has_product(@ahead, @ahead, 0, -1) and has_product(@left, @left, 0, -1)
  claim has_product(@tile, @ahead, 0, 0) and has_product(@tile, @left, 0, 0)
  claim has_product(@ahead, @left, 0, 0)

pub fn Stance.origin() -> Stance {
  one = Golden { ones: 1 }
  Stance { tile: Vector { t: one }, ahead: Vector { x: one }, left: Vector { y: one } }
}

// The coordinates about triple with each step outward, so an Int holds some forty steps.
pub fn Stance.stepped(self) -> Stance {
  Stance {
    tile: @tile.times_phi().plus(@ahead),
    ahead: @tile.plus(@ahead).times_phi(),
    left: @left,
  }
}

pub fn Stance.facing(self, side: Side) -> Stance {
  match side {
    :ahead => self
    :left => Stance { tile: @tile, ahead: @left, left: @ahead.negated() }
    :behind => Stance { tile: @tile, ahead: @ahead.negated(), left: @left.negated() }
    :right => Stance { tile: @tile, ahead: @left.negated(), left: @ahead }
  }
}

// Turns to a side and steps over it.
pub fn Stance.across(self, side: Side) -> Stance { @facing(side).stepped() }

// Turning left at every step keeps one corner at the walker's left hand. Anywhere on the plane,
// that walk visits five different tiles and then is back where it began.
pub proof fn five_tiles_meet_at_a_corner(first: Stance) {
  spec second = first.across(:left)
  spec third = second.across(:left)
  spec fourth = third.across(:left)
  spec fifth = fourth.across(:left)
  claim fifth.across(:left) == first
  claim first.tile != second.tile and first.tile != third.tile
  claim first.tile != fourth.tile and first.tile != fifth.tile
  claim second.tile != third.tile and second.tile != fourth.tile and second.tile != fifth.tile
  claim third.tile != fourth.tile and third.tile != fifth.tile and fourth.tile != fifth.tile
}

// The two ways round a corner, of two steps and of three, end on the same tile.
pub proof fn both_ways_round_agree(start: Stance) {
  claim start.across(:ahead).across(:left).tile
    == start.across(:left).across(:right).across(:right).tile
}

pub proof fn a_step_can_be_retraced(start: Stance, side: Side) {
  claim start.across(side).across(:behind).tile == start.tile
}
