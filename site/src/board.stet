// The disk, and the loop that draws it.
import browser
import ./draw/brush { Lens }
import ./draw/landscape { Easel }
import ./draw/sprites { Sprites }
import ./plane/sight
import ./rules/layout { Layout }
import ./rules/survey { Survey }

// Sizes a canvas to the screen's own pixels, and returns a pen that draws in CSS pixels.
fn fitted_pen(canvas: HTMLCanvasElement) -> CanvasRenderingContext2D? {
  pixels = (F64(canvas.client_width) * window.device_pixel_ratio).round().to_int_clamped()
  if pixels == 0 { return none }
  if canvas.width != pixels {
    canvas.width = pixels
    canvas.height = pixels
  }

  pen = try canvas.get_context("2d")
  scale = F64(pixels) / F64(canvas.client_width)
  pen.set_transform(scale, 0, 0, scale, 0, 0)
  pen
}

fn paint_landscape(canvas: HTMLCanvasElement) {
  _ = await Window.next_frame()
  pen = fitted_pen(canvas) else return
  camera = sight.opening_camera()
  easel = Easel {
    pen,
    lens: Lens { radius: F64(canvas.client_width) / 2.0 },
    camera,
    sprites: Sprites(),
  }

  landscape.paint(easel, Survey(Layout.starter()), sight.wilds_round(sight.middle_tile(camera)))
}

pub view Board() {
  <div class="disk">
    <canvas id="landscape" aria-hidden="true" on.mount={await paint_landscape(element)}></canvas>
  </div>
}
