fn point(x: i8, y: i8) -> Point { Point { x: F64(x), y: F64(y) } / 200.0 }

fn distance(from: Point, to: Point) -> F64 { Isometry.shift(from).inverse().apply(to).depth() }

test "a drag takes its first point to its second" (a: i8, b: i8, c: i8, d: i8) {
  expect (Isometry.drag(point(a, b), point(c, d)).apply(point(a, b)) - point(c, d)).length() < 1e-9
}

test "motions keep distances, and can be undone" (a: i8, b: i8, c: i8, d: i8, angle: i8) {
  motion = Isometry.shift(point(d, a)).after(Isometry.turn(F64(angle)))
  (from, to) = (point(a, b), point(c, d))
  expect distance(motion.apply(from), motion.apply(to)).is_near(distance(from, to), 1e-6)
  expect (motion.inverse().after(motion).apply(from) - from).length() < 1e-9
}

test "a point part of the way between two others is on the straight path" (a: i8, b: i8, c: i8) {
  (from, to) = (point(a, b), point(c, a))
  third = between(from, to, 1.0 / 3.0)
  expect distance(from, third).is_near(distance(from, to) / 3.0, 1e-6)
  expect distance(third, to).is_near(distance(from, to) * 2.0 / 3.0, 1e-6)
}
