const screen = Lens { radius: 400.0 }

// The pointer has come to nine tenths of the radius at 1000, and then makes these moves. Each is
// some pixels aside from there, and a time.
fn after_moves(moves: [(F64, F64)]) -> RunOn {
  var run_on = follow(none, screen, Point { x: 0.9 }, 1000.0)
  for (aside, time) in moves {
    run_on = follow(run_on, screen, Point { x: 0.9, y: aside / 400.0 }, time)
  }

  run_on else panic("the pointer left the band")
}

test "the band is the outer fifth of the radius" {
  expect follow(none, screen, Point { y: -0.79 }, 0.0) is none
  expect follow(none, screen, Point { y: -0.81 }, 0.0) is not none
  expect follow(after_moves([]), screen, Point { x: 0.79 }, 1100.0) is none
}

test "the land slides after half a second's rest, at a step a second" {
  var run_on = after_moves([])
  expect run_on.advance(1499.0) is none and not run_on.is_sliding()
  expect run_on.advance(1750.0) == 0.25 and run_on.advance(1875.0) == 0.125
}

test "a tremble counts as resting" {
  var run_on = after_moves([(4.0, 1100.0), (-4.0, 1300.0), (3.0, 1490.0)])
  expect run_on.advance(1750.0) == 0.25
}

test "a pointer that creeps along isn't resting, however small each move is" {
  var run_on = after_moves([(4.0, 1100.0), (8.0, 1200.0), (12.0, 1300.0)])
  expect run_on.advance(1750.0) is none and run_on.advance(2050.0) == 0.25
}

test "steering doesn't hold up a slide" {
  var run_on = after_moves([])
  _ = run_on.advance(1750.0)
  var steered = follow(run_on, screen, Point { y: 0.85 }, 1800.0) else panic("that's in the band")
  expect steered.seen == Point { y: 0.85 } and steered.advance(2000.0) == 0.25
}

test "a stall slides the land just half a step" {
  var run_on = after_moves([])
  expect run_on.advance(60000.0) == 0.5
}
