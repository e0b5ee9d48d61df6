// Where the player is looking. All that's built is kept in Storage, so each way of moving the view
// claims never to touch that.
import ./plane/camera { Camera }
import ./plane/disk { Point }
import ./plane/placing { Placed }
import ./plane/sight
import ./rules/land { Plot }

pub var camera = sight.opening_camera()

pub live middle = sight.middle_tile(@camera)
pub live wilds = sight.wilds_round(@middle)

pub fn reset() { @camera = sight.opening_camera() }

pub fn drag(from: Point, to: Point) {
  claim never uses Storage

  @camera.drag(from, to)
}

pub fn slide_to(slid: Camera) {
  claim never uses Storage

  @camera = slid
}

// Centers on the tile that's seen at a point of the disk.
pub fn glide_to_seen(seen: Point) {
  claim never uses Storage

  tile = sight.tile_at(@camera, seen.limited_to(disk.radius_at(sight.horizon - 0.1))) else return
  glide_to(tile.frame.center())
}

pub fn glide_to_plot(plot: Plot) {
  claim never uses Storage

  glide_to(sight.center_of(plot))
}

pub fn step(direction: Point) {
  claim never uses Storage

  glide_to(sight.tile_toward(settled(), direction).frame.center())
}

pub fn stop_gliding() {
  claim never uses Storage

  @camera.stop_gliding()
}

pub fn destination() -> Placed { sight.middle_tile(settled()) }

// Keys count from where a glide will end, so that quick presses aren't lost.
fn settled() -> Camera {
  var later = copy @camera
  later.finish_glide()
  later
}

fn glide_to(ground: Point) {
  @camera.glide_to(ground)
  if Window.matches_media("(prefers-reduced-motion: reduce)") { @camera.finish_glide() }
}

fn advance(seconds: F64) {
  claim never uses Storage

  @camera.advance(seconds)
}

task glide {
  run while @camera.target is not none

  var last_frame = await Window.next_frame()
  loop {
    now = await Window.next_frame()
    advance((now - last_frame) / 1000.0)
    last_frame = now
  }
}
