import ./samples { long_lanes, paved, two_markets }

test "the towns are in the order of the alphabet, and their gates are on the border" {
  expect Town.all.map(town => "{town.label} {town.gate}").join(", ")
    == "Alder 296, Bamboo 381, Cedar 385, Dogwood 466, Elm 470, Fern 551, Ginkgo 555, Hazel 269"
  expect Town.all.all(town => land.ring(town.gate) == 6)
}

test "a trade road runs through hamlets, and needs a market at each end" {
  var layout = two_markets()
  expect Trade(layout).nearest(:alder)
    == Road { to: :bamboo, way: [296, 126, 52, 20, 6, 10, 30, 26, 68, 163, 381] }
  layout.put(each(296, 381), :lane)
  expect Town.all.all(town => Trade(layout).nearest(town) is none)
  expect Trade(long_lanes()).nearest(:alder) is none
}

test "a tie goes by the alphabet" {
  trade = Trade(paved())
  expect trade.steps_between(:alder, :bamboo) == 10 and trade.steps_between(:alder, :hazel) == 10
  expect trade.nearest(:alder)?.to == :bamboo
}

test "a road that keeps to the outer rings is far longer" {
  trade = Trade(paved(from_ring: 4))
  expect trade.nearest(:alder)?.to == :bamboo and trade.steps_between(:alder, :bamboo) == 22
}
