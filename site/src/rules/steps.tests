test "the steps to the shrine are the rings" {
  steps = overland_to(land.shrine)
  expect plots.all(plot => steps.count(plot) == land.ring(plot))
}

test "the way between opposite borders passes through the shrine" {
  far_side = land.follow([:behind, :ahead, :ahead, :ahead, :ahead, :ahead])
  way = overland_to(257).way(far_side) else []
  expect way.map(land.ring) == [6, 5, 4, 3, 2, 1, 0, 1, 2, 3, 4, 5, 6]
}

test "a blocked plot sends the way round the other side of a corner" {
  steps = Steps(Terrain(plot => plot != 1, plot => plot == 6))
  expect steps.way(land.shrine) == [0, 2, 10, 6]
  expect steps.way(1) is none
  expect steps.way(6) == [6]
}

test "with no goal there's no way" {
  steps = Steps(Terrain(_ => true, _ => false))
  expect plots.all(plot => steps.count(plot) is none)
}

test "two plots are in one group just when a way joins them" (members: List<u8>) {
  is_member = plots.map(plot => members.any(member => member % 45 == plot))
  found = groups(plot => is_member[plot])
  expect found.flat_map(group => group).sorted() == plots.filter(plot => is_member[plot])
  for group in found {
    steps = Steps(Terrain(plot => is_member[plot], plot => plot == group[0]))
    expect group.sorted() == plots.filter(plot => steps.count(plot) is not none)
  }
}
