import ./tiling

// This is the brief's rule that moving the view never changes adjacency.
test "from any view, what's seen beyond a plot's side is its neighbor" (drags: List<(i8, i8)>) {
  var camera = opening_camera()
  for (x, y) in drags {
    camera.drag(Point {}, Point { x: F64(x), y: F64(y) } / 300.0)
  }

  for plot in land.plots {
    frame = frame_of(camera, plot)
    if frame.center().depth() > 4.0 { continue }
    expect plot_at(camera, frame.center()) == plot
    for side in tiling.Side.all {
      beyond = frame.after(placing.turn_to(side)).apply(placing.on_tile(1.1, 0.5))
      expect plot_at(camera, beyond) == land.beside(plot, side)
    }
  }
}

test "nothing is seen at the rim or outside it" {
  expect tile_at(opening_camera(), Point { x: 1.0 }) is none
  expect tile_at(opening_camera(), Point { x: 3.0, y: -2.0 }) is none
}

const arrows: List<Point> = [
  Point { y: 1.0 },
  Point { x: 1.0 },
  Point { y: -1.0 },
  Point { x: -1.0 },
]

fn centered_on(take camera: Camera, ground: Point) -> Camera {
  camera.glide_to(ground)
  camera.finish_glide()
  camera
}

test "from the shrine, each of its four neighbors has an arrow" {
  camera = centered_on(opening_camera(), Point {})
  reached = arrows.filter_map(arrow => land.plot_at(tile_toward(camera, arrow).stance.tile))
  expect reached.sorted() == [1, 2, 3, 4]
}

type Move = arrow(u8) | drag(i8, i8) | home

test "from any view, the four arrows cross the four sides, and the opposite arrow comes back" (
  moves: List<Move>,
) {
  // Six moves stay short of the limit of the view, where a step can't be taken.
  var camera = opening_camera()
  for move in moves[..min(moves.size, 6)] {
    match move {
      :arrow(at) => camera = stepped(camera, arrows[at % 4])
      :drag(x, y) => camera.drag(Point {}, Point { x: F64(x), y: F64(y) } / 300.0)
      :home => camera = centered_on(camera, Point {})
    }
  }

  middle = middle_tile(camera)
  reached = arrows.map(arrow => tile_toward(camera, arrow).stance.tile)
  for side in tiling.Side.all { expect reached.has(middle.across(side).stance.tile) }

  centered = centered_on(camera, middle.frame.center())
  for arrow in arrows {
    expect tile_toward(stepped(centered, arrow), -arrow).stance.tile == middle.stance.tile
  }
}

fn stepped(camera: Camera, arrow: Point) -> Camera {
  centered_on(camera, tile_toward(camera, arrow).frame.center())
}
