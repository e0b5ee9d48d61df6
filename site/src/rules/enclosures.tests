import ./layout { Piece }

fn ringed(ring: Int, piece: Piece) -> Layout {
  var layout = Layout.empty()
  layout.put_all(piece, land.plots.filter(plot => land.ring(plot) == ring and not is_spring(plot)))
  layout
}

test "open land has no enclosure" {
  expect find(Layout.empty()).is_empty() and find(Layout.starter()).is_empty()
}

test "hedges, canals and bridges enclose, and nothing else does" (piece: Piece) {
  var layout = Layout.empty()
  layout.put_all(:hedge, [5, 6])
  layout.put(7, piece)
  if piece is :hedge | :canal | :bridge {
    expect find(layout) == [Enclosure { plots: [1], wall: [0, 5, 6, 7] }]
  } else {
    expect find(layout).is_empty()
  }
}

test "one gap lets everything out" {
  var layout = ringed(3, :hedge)
  expect find(layout).map(enclosure => enclosure.plots.size) == [16]
  layout.put(17, :lane)
  expect find(layout).is_empty()
}

test "a hedge round the whole border is longer than all that it holds" {
  found = find(ringed(6, :hedge))

  // The ten springs count as wall, and some of them pen off a plot or two against the hedge.
  expect found.sum(enclosure => enclosure.plots.size) == 257 - 10

  // A hedge that stands behind a spring touches nothing that's enclosed.
  behind_springs = land.plots.count(plot => {
    land.ring(plot) == 6
      and land.neighbors(plot).all(next => is_spring(next) or land.ring(next) == 6)
  })

  expect Set.of(found.flat_map(enclosure => enclosure.wall)).size == 340 + 10 - behind_springs
}

test "a plot on the border can't be enclosed" {
  var layout = Layout.empty()
  layout.put(109, :hedge)
  expect land.neighbors(257) == [109] and find(layout).is_empty()
}

test "no enclosure holds as many plots as its wall has" (hedges: List<u8>) {
  var layout = ringed(each(2..=6), :hedge)
  layout.put_all(:hedge, hedges.map(plot => Plot(Int(plot))).filter(plot => not is_spring(plot)))
  expect find(layout).all(enclosure => enclosure.plots.size < enclosure.wall.size)
}
