// Where a pointer is on the disk, and which plot is there.
import page
import extra/gestures { Motion }
import ./aim { Vantage }
import ./plane/disk { Point }
import ./plane/lens { Lens }
import ./plane/sight
import ./rules/land { Plot }
import ./viewpoint

// Near the rim, plots are narrower than this many pixels, and too small to aim at. A click glides.
const least_target = 14.0

pub fn lens_of(event: PointerEvent) -> Lens { Lens { radius: event.width / 2.0 } }
pub fn seen_at(event: PointerEvent) -> Point { lens_of(event).to_disk(event.x, event.y) }

pub fn vantage_of(event: PointerEvent) -> Vantage {
  claim identical(result.camera, viewpoint.camera) and identical(result.lens, lens_of(event))

  top_left = Point { x: (event.client_x - event.x).round(), y: (event.client_y - event.y).round() }
  Vantage { camera: viewpoint.camera, lens: lens_of(event), top_left }
}

// The same, for a slide, which has no event to ask.
pub fn present_vantage() -> Vantage {
  claim identical(result.camera, viewpoint.camera)

  box = page.rect("#land") else panic("the land is always on the page")
  top_left = Point { x: box.x.round(), y: box.y.round() }
  Vantage { camera: viewpoint.camera, lens: Lens { radius: box.width / 2.0 }, top_left }
}

pub fn is_too_small(lens: Lens, seen: Point) -> Bool { lens.tile_width(seen) < least_target }

// The plot at a point of the disk, if that's a place to work.
pub fn target_at(lens: Lens, seen: Point) -> Plot? {
  claim result is none or result == sight.plot_at(viewpoint.camera, seen)

  if is_too_small(lens, seen) { none } else { sight.plot_at(viewpoint.camera, seen) }
}

// Where the pointer passed, in turn. A quick move is retraced a pixel at a time, since the fewest
// steps between its ends may lie far from where it went.
pub fn track_of(motion: Motion, lens: Lens) -> List<Point> {
  pixels = motion.dx.hypot(motion.dy).ceil().to_int_clamped(low: 1)
  var track = List<Point>()
  for left in reverse 0..pixels {
    back = F64(left) / F64(pixels)
    track.push(lens.to_disk(motion.x - motion.dx * back, motion.y - motion.dy * back))
  }

  track
}
