test "from anywhere, each distant gate is pointed to, and no two signs overlap" (
  depth: u8,
  way: u8,
  up: u8,
) {
  camera = Camera(Point.polar(disk.radius_at(F64(depth) / 21.25), F64(way)), F64(up))
  width = each(0.16, 0.4)
  found = signs(camera, width)
  expect found.size == Town.all.count(town => sight.is_distant(camera, town))
  for sign in found {
    seen = sight.frame_of(camera, sign.town.gate).center()
    expect (Point.polar(seen.length(), sign.bearing) - seen).length() < 0.001
    expect found.all(
      other => other == sign or (other.place - sign.place).cos() < (0.999 * width).cos()
    )
  }
}

test "from the shrine, every sign stands at its own gate" {
  found = signs(Camera(Point {}, 0.0), 0.4)
  expect found.size == 8 and found.all(sign => sign.place == sign.bearing)
}
