// Which tile is outlined. It's the one under the mouse, or else the one in the middle.
import ./plane/disk { Point }
import ./plane/sight
import ./rules/land { Plot }
import ./viewpoint

// Where the mouse is in the disk.
var hovered: Point? = none

live hovered_tile = if @hovered is some(seen) {
  sight.tile_at(viewpoint.camera, seen)
} else {
  none
}

pub live tile = @hovered_tile else viewpoint.middle
pub live plot = land.plot_at(@tile.stance.tile)

pub fn follow_mouse(seen: Point) { @hovered = seen }
pub fn follow_middle() { @hovered = none }

// The outlined plot, or the one that will be once a glide has ended.
pub fn settled_plot() -> Plot? {
  land.plot_at((@hovered_tile else viewpoint.destination()).stance.tile)
}
