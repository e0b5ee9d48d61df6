fn opening() -> Vantage {
  Vantage { camera: sight.opening_camera(), lens: Lens { radius: 350.0 }, top_left: Point {} }
}

test "a drag works on each plot that it skips, and a gap in it isn't filled" {
  var aim = Aim(:lane, opening(), 14)
  expect aim.drag_to(opening(), 16) == [14, 4, 16]
  expect aim.drag_to(opening(), none) == [16]
  expect aim.drag_to(opening(), 1) == [1]
}

type Change = dragged | set_gliding | resized | page_scrolled

test "any change of the view takes the tool off the land" (change: Change) {
  var now = opening(), aim = Aim(:lane, opening(), 4)
  expect aim.clicked(now) == 4
  match change {
    :dragged => now.camera.drag(Point {}, Point { y: 0.001 })
    :set_gliding => now.camera.glide_to(Point {})
    :resized => now.lens.radius += 1.0
    :page_scrolled => now.top_left.y -= 1.0
  }

  expect aim.clicked(now) is none and aim.drag_to(now, 1).is_empty()
  expect aim.drag_to(opening(), 1).is_empty()
  expect aim.slide(opening(), Point { y: -0.9 }, 0.1) is none
}

test "an aim slides the land a step at a time along a row, as far as the wilds" {
  var now = Vantage { ..opening(), camera: Camera(Point {}, 0.0) }, aim = Aim(:lane, now, 38)
  seen = now.camera.motion.apply(sight.center_of(38))
  for (middle, under_pointer) in [(4, 94), (14, 222), (38, 516)] {
    now.camera = aim.slide(now, seen, 1.0) else panic("it stopped early")
    expect (now.camera.center() - sight.center_of(middle)).length() < 1e-9
    expect sight.plot_at(now.camera, seen) == under_pointer
  }

  expect aim.slide(now, seen, 1.0) is none
  expect aim.drag_to(now, 94) == [38, 94]
}

test "once an aim has slid the land, it no longer holds in the view of its press" {
  var aim = Aim(:lane, opening(), 4)
  expect aim.slide(opening(), Point { y: -0.9 }, 0.1) is not none
  expect aim.drag_to(opening(), 14).is_empty()
}
