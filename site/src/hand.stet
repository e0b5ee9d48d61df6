// What the mouse and fingers do on the disk.
import extra/gestures { Motion }
import ./draw/brush { Lens }
import ./plane/disk { Point }
import ./plane/sight
import ./rules/land
import ./viewpoint

var pointers = gestures.Pointers.new()

// Where the mouse is in the disk.
var hovered: Point? = none

// The tile under the mouse, or else the one in the middle.
pub live tile = (if @hovered is some(seen) { sight.tile_at(viewpoint.camera, seen) } else { none })
  else viewpoint.middle

pub live plot = land.plot_at(@tile.stance.tile)

fn lens_of(event: PointerEvent) -> Lens { Lens { radius: event.width / 2.0 } }
fn seen_at(event: PointerEvent) -> Point { lens_of(event).to_disk(event.x, event.y) }

pub fn press(event: PointerEvent) { @pointers.press(event) }

pub fn move(event: PointerEvent) {
  @hovered = if event.touch { none } else { seen_at(event) }
  if @pointers.move(event) is some(motion) { pan(motion, lens_of(event)) }
}

pub fn lift(event: PointerEvent) {
  if @pointers.lift(event) { viewpoint.glide_to_seen(seen_at(event)) }
}

pub fn cancel(event: PointerEvent) { @pointers.cancel(event) }

pub fn leave() { @hovered = none }

// The wheel pulls on the middle of the disk, so that it moves as far wherever the mouse is.
pub fn scroll(event: PointerEvent) {
  if event.ctrl or event.meta { return }
  event.prevent_default()
  motion = gestures.wheel(event)
  pull = Point { x: motion.dx, y: -motion.dy } / lens_of(event).radius
  viewpoint.drag(Point {}, pull.limited_to(0.5))
}

fn pan(motion: Motion, lens: Lens) {
  from = lens.to_disk(motion.x - motion.dx, motion.y - motion.dy)
  viewpoint.drag(from, lens.to_disk(motion.x, motion.y))
}
