// Paints everything that stands still. It's only painted again when the view or the layout changes.
import browser
import math
import ../plane/placing { Placed }
import ../rules/land
import ../rules/survey { Survey }
import ./easel { Easel }
import ./ground
import ./scenery
import ./sprites { Prop }
import ./townscape

// Tiles that are narrower than this many pixels are lost in the mist.
const least_width = 1.5

pub fn paint(easel: Easel, survey: Survey, wilds: [Placed]) {
  easel.pen.fill_style = "#3f6b58"
  easel.pen.fill_rect(0, 0, 2.0 * easel.lens.radius, 2.0 * easel.lens.radius)
  var props = List<Prop>()
  for wild in wilds {
    brush = easel.brush_on(wild)
    if brush.width < 2.0 * least_width or townscape.covers(wild) { continue }
    ground.paint_wild(brush, luck_of(wild))
    props.append(scenery.on_wild(brush, luck_of(wild)))
  }

  townscape.paint_streets(easel)
  props.append(townscape.buildings(easel))
  brushes = land.plots
    .map(plot => (plot, easel.brush(plot)))
    .filter(((_, brush)) => brush.width > least_width)
  enclosed = Set.of(survey.enclosures.flat_map(enclosure => enclosure.plots))
  for (plot, brush) in brushes { ground.paint_grass(brush, plot, enclosed.has(plot)) }
  for (plot, brush) in brushes { ground.paint_piece(brush, plot, survey) }
  for (_, brush) in brushes { ground.paint_edges(brush) }
  for (plot, brush) in brushes { props.append(scenery.on_plot(brush, plot, survey)) }
  paint_mist(easel)
  easel.sprites.draw(easel.pen, props)
}

// A number that seems random, but is the same for a tile from wherever it's seen.
fn luck_of(wild: Placed) -> Size {
  tile = wild.stance.tile
  (tile.x.ones % 997 * 31 + tile.y.ones % 991 * 57 + tile.t.phis % 983).floor_mod(1009)
}

fn paint_mist(easel: Easel) {
  (pen, radius) = (easel.pen, easel.lens.radius)
  mist = pen.create_radial_gradient(radius, radius, 0.93 * radius, radius, radius, radius)
  mist.add_color_stop(0, "rgb(238 240 220 / 0)")
  mist.add_color_stop(0.7, "rgb(238 240 220 / 0.15)")
  mist.add_color_stop(1, "rgb(238 240 220 / 0.7)")
  pen.begin_path()
  pen.arc(radius, radius, 0.965 * radius, 0, math.tau)
  pen.stroke_style = mist
  pen.line_width = 0.07 * radius
  pen.stroke()
}
