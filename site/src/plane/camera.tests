fn point(x: i8, y: i8) -> Point { Point { x: F64(x), y: F64(y) } / 100.0 }

test "the ground follows a drag" {
  var camera = Camera(Point { x: 0.3 }, 1.0)
  (from, to) = (point(50, -20), point(-30, 40))
  held = camera.ground_at(from)
  camera.drag(from, to)
  expect (camera.motion.apply(held) - to).length() < 1e-9
}

test "a glide ends with its target in the middle, even from one limit to the other" (x: i8, y: i8) {
  var camera = Camera(within_bounds(-point(x, y)), 0.0)
  camera.glide_to(point(x, y))
  for _ in 0..120 { camera.advance(1.0 / 60.0) }
  expect camera.target is none
  expect camera.motion.apply(within_bounds(point(x, y))).length() < 1e-4
}

test "a drag stops a glide" {
  var camera = Camera(Point {}, 0.0)
  camera.glide_to(point(50, 0))
  camera.drag(point(0, 0), point(0, 10))
  expect camera.target is none
}

test "no amount of dragging loses the way home" (drags: List<(i8, i8, i8, i8)>) {
  var camera = Camera(Point {}, 0.0)
  for (a, b, c, d) in drags {
    for _ in 0..20 { camera.drag(point(a, b), point(c, d)) }
    expect camera.center().depth() < farthest_depth + 1e-3
  }

  camera.glide_to(Point {})
  camera.finish_glide()
  expect camera.center().length() < 1e-6
}
