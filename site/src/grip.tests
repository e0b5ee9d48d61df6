import ./plane/sight

fn opening() -> Vantage {
  Vantage { camera: sight.opening_camera(), lens: Lens { radius: 350.0 }, top_left: Point {} }
}

test "a drag works on each plot that it skips, and a gap in it isn't filled" {
  var held = Grip(opening(), 14)
  expect held.drag_to(opening(), 16) == [14, 4, 16]
  expect held.drag_to(opening(), none) == [16]
  expect held.drag_to(opening(), 1) == [1]
}

type Change = dragged | set_gliding | resized | page_scrolled

test "any change of the view takes the tool off the land" (change: Change) {
  var now = opening(), held = Grip(opening(), 4)
  expect held.clicked(now) == 4
  match change {
    :dragged => now.camera.drag(Point {}, Point { y: 0.001 })
    :set_gliding => now.camera.glide_to(Point {})
    :resized => now.lens.radius += 1.0
    :page_scrolled => now.top_left.y -= 1.0
  }

  expect held.clicked(now) is none and held.drag_to(now, 1).is_empty()
  expect held.drag_to(opening(), 1).is_empty()
}
