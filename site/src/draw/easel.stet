// What a picture is drawn with, and from where.
import browser
import ../plane/camera { Camera }
import ../plane/disk { Point }
import ../plane/lens { Lens }
import ../plane/placing { Placed }
import ../plane/sight
import ../rules/land { Plot }
import ./brush { Brush }
import ./sprites { Sprites }

pub data Easel { pen: CanvasRenderingContext2D, lens: Lens, camera: Camera, sprites: Sprites }

// Sizes a canvas to the screen's own pixels, and sets it up for drawing in CSS pixels.
pub fn Easel.on(canvas: HTMLCanvasElement, camera: Camera, sprites: Sprites) -> Easel? {
  width = F64(canvas.client_width)
  pixels = (width * window.device_pixel_ratio).round().to_int_clamped()
  if pixels == 0 { return none }
  if canvas.width != pixels or canvas.height != pixels {
    canvas.width = pixels
    canvas.height = pixels
  }

  pen = try canvas.get_context("2d")
  pen.set_transform(F64(pixels) / width, 0, 0, F64(pixels) / width, 0, 0)
  Easel { pen, lens: Lens { radius: width / 2.0 }, camera, sprites }
}

pub fn Easel.wipe(self) {
  @pen.clear_rect(0, 0, 2.0 * @lens.radius, 2.0 * @lens.radius)
}

// Where a plot's center is in the disk.
pub fn Easel.seen(self, plot: Plot) -> Point { @camera.motion.apply(sight.center_of(plot)) }

pub fn Easel.brush(self, plot: Plot) -> Brush { Brush(@pen, @lens, sight.frame_of(@camera, plot)) }

pub fn Easel.brush_on(self, tile: Placed) -> Brush {
  Brush(@pen, @lens, @camera.motion.after(tile.frame))
}
