// Which part of the plane is in the middle of the disk. A camera knows nothing of the land.
import math
import ./disk { Isometry, Point }

// The view goes about twice as far as the border. Much farther, and rounding would show.
pub const farthest_depth = 12.0

// A drag counts only out to this radius. Beyond it, a pixel covers enough ground to fling the view.
const widest_drag = 0.93

// A glide covers all but 1/e of what's left in this many seconds.
const glide_seconds = 0.16

// `motion` takes a point of the ground to where it's seen.
pub type Camera { pub readonly motion: Isometry, pub readonly target: Point? = none }

// Centers on a point, with the direction `up` of the ground at the top of the screen.
pub fn Camera.new(center: Point, up: F64) -> Camera {
  Camera { motion: Isometry.turn(math.pi / 2.0 - up).after(Isometry.shift(center).inverse()) }
}

// The point of the ground that's seen at this point of the disk.
pub fn Camera.ground_at(self, seen: Point) -> Point { @motion.inverse().apply(seen) }

pub fn Camera.center(self) -> Point { @ground_at(Point {}) }

// Pulls the ground that's seen at one point to another.
pub fn Camera.drag(edit self, from: Point, to: Point) {
  @target = none
  @move(Isometry.drag(from.limited_to(widest_drag), to.limited_to(widest_drag)))
  @bring_in(within_bounds(@center()), 1.0)
}

// Slides the ground this far from a point near the rim, straight toward the middle.
pub fn Camera.slide(edit self, from: Point, distance: F64) {
  @move(Isometry.shift(from.limited_to(disk.radius_at(distance))).inverse())
}

pub fn Camera.glide_to(edit self, ground: Point) { @target = within_bounds(ground) }

pub fn Camera.stop_gliding(edit self) { @target = none }

pub fn Camera.advance(edit self, seconds: F64) {
  target = @target else return
  if @motion.apply(target).length() < 0.002 { return @finish_glide() }
  @bring_in(target, 1.0 - (-seconds / glide_seconds).exp())
}

pub fn Camera.finish_glide(edit self) {
  if @target.take() is some(target) { @bring_in(target, 1.0) }
}

// Moves a fraction of the way to centering on a point of the ground.
fn Camera.bring_in(edit self, ground: Point, fraction: F64) {
  @move(Isometry.shift(disk.between(Point {}, @motion.apply(ground), fraction)).inverse())
}

fn Camera.move(edit self, by: Isometry) { @motion = by.after(@motion).normalized() }

fn within_bounds(ground: Point) -> Point { ground.limited_to(disk.radius_at(farthest_depth)) }
