// Where the exact tiles lie in the disk, when the first tile is in its middle.
import math { pi }
import ./disk { Isometry, Point }
import ./tiling { Side, Stance }

// Half the distance between the centers of two neighbors.
const half_step = ((pi / 5.0).cos() / (pi / 4.0).sin()).acosh()

pub const step_length = 2.0 * half_step

// In Klein's picture of the plane, the middle tile is an ordinary square of this half width.
const klein_half_width = half_step.tanh()

const crossings: List<Isometry> = Side.all.map(side => {
  turn_to(side).after(Isometry.shift(Point { x: disk.radius_at(step_length) }))
})

pub fn turn_to(side: Side) -> Isometry { Isometry.turn(F64(Int(side)) * pi / 2.0) }

// A point of the middle tile. Its sides are at -1 and 1, with `ahead` along x and `left` along y.
pub fn on_tile(x: F64, y: F64) -> Point {
  klein = Point { x, y } * klein_half_width
  klein / (1.0 + klein.magnification().sqrt())
}

// A tile, and the motion that takes the middle tile to it.
pub data Placed { stance: Stance = Stance.origin(), frame: Isometry = Isometry.identity() }

pub fn Placed.across(self, side: Side) -> Placed {
  Placed { stance: @stance.across(side), frame: @frame.after(crossings[Int(side)]) }
}

pub fn follow(route: [Side]) -> Placed {
  var placed = Placed {}
  for side in route { placed = placed.across(side) }
  placed
}

// Finds the tile that holds a point, by stepping toward it from the middle.
pub fn locate(point: Point) -> Placed {
  require point.length() < 1.0

  var placed = Placed {}
  while side_beyond(placed.frame.inverse().apply(point)) is some(side) {
    placed = placed.across(side)
  }

  placed
}

// The side of the middle tile that a point is farthest beyond, or none if it's on that tile.
fn side_beyond(point: Point) -> Side? {
  klein = point * (2.0 / (1.0 + point.squared_length()))

  // The margin stops a point that's exactly on a side from being passed back and forth.
  if max(klein.x.abs(), klein.y.abs()) <= klein_half_width + 1e-4 { return none }
  if klein.x.abs() > klein.y.abs() {
    return if klein.x > 0.0 { :ahead } else { :behind }
  }

  if klein.y > 0.0 { :left } else { :right }
}

// Every tile whose center is within `depth` of the center of `middle`.
pub fn tiles_round(middle: Placed, depth: F64) -> List<Placed> {
  (to_middle, limit) = (middle.frame.inverse(), disk.radius_at(depth))
  var found: List<Placed> = [middle], seen = Set.of([middle.stance.tile]), searched = 0
  while searched < found.size {
    for side in Side.all {
      next = found[searched].across(side)
      if to_middle.apply(next.frame.center()).length() > limit or seen.has(next.stance.tile) {
        continue
      }

      seen.add(next.stance.tile)
      found.push(next)
    }

    searched += 1
  }

  found
}
