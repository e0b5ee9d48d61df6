// The disk. The landscape is on one canvas, and what moves is on another above it.
import browser
import ./bustle
import ./draw/easel { Easel }
import ./draw/festival
import ./draw/landscape
import ./draw/life
import ./draw/marks
import ./draw/sprites { Sprites }
import ./draw/townscape
import ./game
import ./hand
import ./measuring
import ./outline
import ./plane/disk { Isometry }
import ./plane/lens { Lens }
import ./roaming
import ./rules/layout { Layout }
import ./rules/towns
import ./viewpoint

// All that the landscape's picture depends on.
data Painted { motion: Isometry, layout: Layout, pixels: Int, lens: Lens }

// What the landscape's canvas shows, or none while it's blank.
var painted: Painted? = none

fn keep_landscape_painted(canvas: HTMLCanvasElement) {
  sprites = Sprites()

  // A browser that has reset its graphics gives the canvas back blank.
  canvas.on_contextrestored(_ => @painted = none)
  loop {
    _ = await Window.next_frame()
    easel = Easel.on(canvas, viewpoint.camera, sprites) else continue
    wanted = Painted {
      motion: easel.camera.motion,
      layout: game.layout,
      pixels: canvas.width,
      lens: easel.lens,
    }

    if @painted != wanted { landscape.paint(easel, game.survey, viewpoint.wilds) }
    @painted = wanted
  }
}

fn keep_life_painted(canvas: HTMLCanvasElement) {
  sprites = Sprites()
  loop {
    _ = await Window.next_frame()
    if Easel.on(canvas, viewpoint.camera, sprites) is some(easel) { paint_life(easel) }
  }
}

fn paint_life(easel: Easel) {
  easel.wipe()
  life.paint_current(easel, game.survey, bustle.beats)
  life.paint_ducks(easel, game.survey, bustle.beats)
  if game.is_festival {
    time = if Window.matches_media("(prefers-reduced-motion: reduce)") { 0.0 } else { bustle.beats }
    festival.paint(easel, game.trade, time)
  }

  marks.outline(easel, outline.tile)
  if outline.plot is some(plot) and game.layout.at(plot) == :hamlet {
    marks.route(easel, game.survey, plot)
  }

  if outline.plot is some(plot) and towns.behind_gate(plot) is some(town) {
    marks.trade_road(easel, game.trade, town)
  }

  for lanes in game.twin_lanes {
    life.paint_thread(easel, lanes, bustle.traffic, bustle.beats)
  }

  life.paint_carriers(easel, bustle.traffic, bustle.beats)
  for town in game.lit { townscape.paint_lit_lantern(easel, town) }
  townscape.paint_names(easel)
  marks.troubles(easel, game.survey)
  if measuring.stretched is some(cord) { marks.cord(easel, cord) }
  marks.signpost(easel)
  life.paint_deliveries(easel, bustle.deliveries, bustle.beats)
}

pub view Board() {
  <div
    id="land"
    class="disk"
    role="application"
    aria-label="The land"
    tabindex="0"
    class.aiming={hand.tool != :look}
    on.keydown.enter={hand.use_on_outlined()}
    on.keydown.space.prevent={hand.use_on_outlined()}
    on.pointerdown={hand.press(event)}
    on.pointermove={hand.move(event)}
    on.pointerup={hand.lift(event)}
    on.pointercancel={hand.cancel(event)}
    on.pointerleave={hand.move_off(event)}
    on.wheel={roaming.scroll(event)}
    on.contextmenu={event.prevent_default()}
  >
    <canvas
      id="landscape"
      aria-hidden="true"
      on.mount={await keep_landscape_painted(element)}
    ></canvas>
    <canvas id="life" aria-hidden="true" on.mount={await keep_life_painted(element)}></canvas>
  </div>
}
