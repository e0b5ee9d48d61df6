// Maps the disk to a square of the page and back, in CSS pixels, for drawing and for pointing.
import ./disk { Point }

pub data Lens { radius: F64 }

pub fn Lens.to_pixel(self, seen: Point) -> Point {
  Point { x: (1.0 + seen.x) * @radius, y: (1.0 - seen.y) * @radius }
}

pub fn Lens.to_disk(self, x: F64, y: F64) -> Point {
  Point { x: x / @radius - 1.0, y: 1.0 - y / @radius }
}

// About how many pixels wide a tile is at this point.
pub fn Lens.tile_width(self, seen: Point) -> F64 { 0.52 * @radius * seen.magnification() }
