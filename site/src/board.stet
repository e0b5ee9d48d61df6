// The disk, and the loop that draws it.
import browser
import ./draw/brush { Lens }
import ./draw/landscape { Easel }
import ./draw/sprites { Sprites }
import ./game
import ./hand
import ./plane/disk { Isometry }
import ./rules/layout { Layout }
import ./viewpoint

// Sizes a canvas to the screen's own pixels, and sets it up for drawing in CSS pixels.
fn easel_for(canvas: HTMLCanvasElement, sprites: Sprites) -> Easel? {
  width = F64(canvas.client_width)
  pixels = (width * window.device_pixel_ratio).round().to_int_clamped()
  if pixels == 0 { return none }
  if canvas.width != pixels {
    canvas.width = pixels
    canvas.height = pixels
  }

  pen = try canvas.get_context("2d")
  pen.set_transform(F64(pixels) / width, 0, 0, F64(pixels) / width, 0, 0)
  Easel { pen, lens: Lens { radius: width / 2.0 }, camera: viewpoint.camera, sprites }
}

// All that the landscape's picture depends on.
data Painted { motion: Isometry, layout: Layout, pixels: Int, lens: Lens }

fn keep_landscape_painted(canvas: HTMLCanvasElement) {
  sprites = Sprites()
  var painted: Painted? = none
  loop {
    _ = await Window.next_frame()
    easel = easel_for(canvas, sprites) else continue
    wanted = Painted {
      motion: easel.camera.motion,
      layout: game.layout,
      pixels: canvas.width,
      lens: easel.lens,
    }

    if painted != wanted { landscape.paint(easel, game.survey, viewpoint.wilds) }
    painted = wanted
  }
}

pub view Board() {
  <div
    id="land"
    class="disk"
    role="application"
    aria-label="The land"
    tabindex="0"
    class.aiming={hand.tool != :look}
    on.keydown.enter={hand.use_in_middle()}
    on.keydown.space.prevent={hand.use_in_middle()}
    on.pointerdown={hand.press(event)}
    on.pointermove={hand.move(event)}
    on.pointerup={hand.lift(event)}
    on.pointercancel={hand.cancel(event)}
    on.pointerleave={hand.leave()}
    on.wheel={hand.scroll(event)}
    on.contextmenu={event.prevent_default()}
  >
    <canvas
      id="landscape"
      aria-hidden="true"
      on.mount={await keep_landscape_painted(element)}
    ></canvas>
  </div>
}
