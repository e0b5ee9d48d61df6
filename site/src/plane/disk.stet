// The Poincaré disk, which shows the whole plane inside a circle of radius 1. This is only for
// drawing and pointing. The rules never use it, so its rounding can't affect them.

// A complex number, with y pointing up.
pub data Point { x: F64 = 0.0, y: F64 = 0.0 }
pub Point is vector

pub fn Point.polar(length: F64, angle: F64) -> Point {
  Point { x: length * angle.cos(), y: length * angle.sin() }
}

pub fn Point.times(self, other: Point) -> Point {
  Point { x: @x * other.x - @y * other.y, y: @x * other.y + @y * other.x }
}

pub fn Point.mirrored(self) -> Point { Point { x: @x, y: -@y } }
pub fn Point.squared_length(self) -> F64 { @x * @x + @y * @y }
pub fn Point.length(self) -> F64 { @squared_length().sqrt() }

pub fn Point.limited_to(self, length: F64) -> Point {
  if @length() <= length { self } else { self * (length / @length()) }
}

// How large things look here, where 1 is their size in the middle of the disk.
pub fn Point.magnification(self) -> F64 { 1.0 - @squared_length() }

// The distance along the ground from the middle of the disk.
pub fn Point.depth(self) -> F64 { 2.0 * @length().atanh() }

// How far from the middle of the disk something at this depth is drawn.
pub fn radius_at(depth: F64) -> F64 { (depth / 2.0).tanh() }

// The point a fraction of the way along the straight path between two others.
pub fn between(from: Point, to: Point, fraction: F64) -> Point {
  frame = Isometry.shift(from)
  offset = frame.inverse().apply(to)
  frame.apply(offset.limited_to(radius_at(offset.depth() * fraction)))
}

// A rigid motion of the plane, which takes z to (az + b) / (b̄z + ā).
pub type Isometry { a: Point = Point { x: 1.0 }, b: Point = Point {} }

pub fn Isometry.identity() -> Isometry { Isometry {} }

pub fn Isometry.turn(angle: F64) -> Isometry { Isometry { a: Point.polar(1.0, angle / 2.0) } }

// Slides the middle of the disk straight to a point.
pub fn Isometry.shift(to: Point) -> Isometry { Isometry { b: to }.normalized() }

// The slide through the middle of the disk that takes one point to another.
pub fn Isometry.drag(from: Point, to: Point) -> Isometry {
  pull = to * from.magnification() - from * to.magnification()
  Isometry.shift(pull / (1.0 - from.squared_length() * to.squared_length()))
}

// Does `first`, and then this.
pub fn Isometry.after(self, first: Isometry) -> Isometry {
  Isometry { a: @a * first.a + @b * first.b.mirrored(), b: @a * first.b + @b * first.a.mirrored() }
}

pub fn Isometry.inverse(self) -> Isometry { Isometry { a: @a.mirrored(), b: -@b } }

// Drawing calls this for every point, so it's written out in plain numbers.
pub fn Isometry.apply(self, z: Point) -> Point {
  (top_x, top_y) = (@a.x * z.x - @a.y * z.y + @b.x, @a.x * z.y + @a.y * z.x + @b.y)
  (low_x, low_y) = (@b.x * z.x + @b.y * z.y + @a.x, @b.x * z.y - @b.y * z.x - @a.y)
  size = low_x * low_x + low_y * low_y
  Point { x: (top_x * low_x + top_y * low_y) / size, y: (top_y * low_x - top_x * low_y) / size }
}

// Where this takes the middle of the disk.
pub fn Isometry.center(self) -> Point { @apply(Point {}) }

// Takes out the rounding that builds up over many motions.
pub fn Isometry.normalized(self) -> Isometry {
  size = (@a.squared_length() - @b.squared_length()).sqrt()
  Isometry { a: @a / size, b: @b / size }
}
