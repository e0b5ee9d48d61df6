test "each ring holds over twice as much as the last" {
  sizes = List.filled_by(radius + 1, steps => plots.count(plot => ring(plot) == steps))

  // These are the known ring sizes of the {4,5} tiling.
  expect sizes == [1, 4, 12, 28, 64, 148, 340]
}

test "only the outermost ring touches the wilds" {
  expect plots.all(plot => touches_wilds(plot) == (ring(plot) == radius))
}

test "plots keep the numbers that saved games know them by" {
  expect neighbors(shrine) == [1, 2, 3, 4]
  expect neighbors(1) == [5, 6, 0, 7]
  expect round_corner(shrine, :ahead) == [0, 1, 6, 10, 2]
  expect route_to(257) == [:ahead, :ahead, :ahead, :ahead, :ahead, :ahead]
}

test "a walk on the chart ends where the same walk on the plane does" (turns: List<Side>) {
  var stance = Stance.origin(), plot = shrine, heading = Side.ahead
  for turn in turns {
    for _ in 0..Int(turn) { heading = heading.next() }
    stance = stance.across(turn)
    expect beside(plot, heading) == plot_at(stance.tile)
    next = beside(plot, heading) else return
    heading = (side_toward(next, plot) else panic("there's no way back")).opposite()
    plot = next
  }
}
