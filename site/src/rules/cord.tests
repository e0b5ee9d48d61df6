test "the way round one corner is a step longer than the way through the shrine" {
  cord = Cord(1, 2)
  expect cord == Cord { way: [1, 0, 2], way_round: [1, 6, 10, 2] }
  expect cord.description() == "It cuts through the shrine. Going round instead takes 3 steps."
}

test "a cord that runs straight out doesn't sag" {
  expect Cord(1, 257).length() == 5 and Cord(1, 257).sag() == 0 and Cord(7, 7).length() == 0
}

test "the way between the starting granaries goes most of the way back" {
  cord = Cord(126, 176)
  expect cord.length() == 6 and cord.innermost_ring() == 3 and cord.sag() == 2
}

test "a cord is as long from either end, and no longer than the way by the shrine" (
  a: Plot,
  b: Plot,
) {
  expect Cord(a, b).length() == Cord(b, a).length()
  expect Cord(a, b).length() <= land.ring(a) + land.ring(b)
}

test "a cord dips as far as it can, over the same plots, whichever end is pegged first" {
  (a, b, length, words) = each(
    (5, 26, 5, "It cuts through the shrine. Going round instead takes 6 steps."),
    (22, 26, 6, "It cuts through the shrine. Going round instead takes 20 steps."),
    (59, 556, 4, "It cuts in to ring 3. Going round instead takes 4 steps."),
  )

  for cord in [Cord(a, b), Cord(b, a)] {
    expect cord.length() == length and cord.description() == words
  }

  expect Cord(a, b).way == Cord(b, a).way.reversed()
}

// Every way of just this many steps, found by trying each side in turn.
fn walks(from: Plot, to: Plot, length: Int) -> List<List<Plot>> {
  if length == 0 {
    return if from == to { [[to]] } else { [] }
  }

  // A step changes the ring by one at most.
  if (land.ring(from) - land.ring(to)).abs() > length { return [] }
  land.neighbors(from).flat_map(next => walks(next, to, length - 1).map(rest => [from] + rest))
}

test "of all the shortest ways, the cord is one that comes nearest to the shrine" (
  a: Plot,
  b: Plot,
) {
  (cord, back) = (Cord(a, b), Cord(b, a))
  ways = walks(a, b, cord.length())
  expect ways.has(cord.way)
  expect ways.flat_map(way => way.map(land.ring)).min() == cord.innermost_ring()
  expect cord.way == back.way.reversed() and cord.way_round == back.way_round?.reversed()
  if cord.way_round is some(round) { expect round.first() == a and round.last() == b }
}
