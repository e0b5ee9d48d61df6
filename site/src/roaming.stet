// How a pointer moves the view: by a drag, by the wheel, or by a click that glides.
import extra/gestures { Motion }
import ./outline
import ./plane/disk { Point }
import ./plane/lens { Lens }
import ./pointing { lens_of, seen_at }
import ./rules/land { Plot }
import ./viewpoint

// For this many milliseconds after a click has set the land gliding, nobody can have aimed again.
const time_to_aim = 500.0

// When the latest click that glided was let go.
var glided_at: F64? = none

fn note_glide(event: PointerEvent) { @glided_at = event.time_stamp }

pub fn follows_glide(event: PointerEvent) -> Bool {
  @glided_at is some(time) and event.time_stamp - time < time_to_aim
}

pub fn glide_to_click(event: PointerEvent) {
  viewpoint.glide_to_seen(seen_at(event))
  note_glide(event)
}

// For a button that glides to a plot. On a phone, this may scroll the land under the pointer.
pub fn travel_to(target: Plot, event: PointerEvent) {
  claim never uses Storage

  outline.follow_middle()
  viewpoint.glide_to_plot(target)
  note_glide(event)
  Window.scroll_into_view("land")
}

// The wheel pulls on the middle of the disk, so that it moves as far wherever the mouse is.
pub fn scroll(event: PointerEvent) {
  claim never uses Storage

  if event.ctrl or event.meta { return }
  event.prevent_default()
  motion = gestures.wheel(event)
  pull = Point { x: motion.dx, y: -motion.dy } / lens_of(event).radius
  viewpoint.drag(Point {}, pull.limited_to(0.5))
}

pub fn pan(motion: Motion, lens: Lens) {
  claim never uses Storage

  from = lens.to_disk(motion.x - motion.dx, motion.y - motion.dy)
  viewpoint.drag(from, lens.to_disk(motion.x, motion.y))
}
