test "a point of a tile is found on that tile" (route: [Side; 12], x: i8, y: i8) {
  placed = follow(route)
  point = placed.frame.apply(on_tile(F64(x) / 130.0, F64(y) / 130.0))
  expect locate(point).stance.tile == placed.stance.tile
}

test "a point that's exactly on a corner is found on one of its tiles" (route: [Side; 12]) {
  corner = follow(route).frame.apply(on_tile(1.0, 1.0))
  expect locate(corner).frame.inverse().apply(corner).depth().is_near(0.8425, 1e-3)
}

test "five tiles are drawn at a corner, and no two tiles in one place" (route: [Side; 8]) {
  middle = follow(route)
  frames = tiles_round(middle, 2.5).map(placed => placed.frame.inverse())
  expect frames.count(frame => frame.apply(middle.frame.center()).depth() < 1.0) == 1
  for (x, y) in [(1.0, 1.0), (-1.0, 1.0), (-1.0, -1.0), (1.0, -1.0)] {
    corner = middle.frame.apply(on_tile(x, y))
    expect frames.count(frame => frame.apply(corner).depth() < 0.85) == 5
  }
}
