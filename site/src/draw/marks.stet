// Draws what's there to explain the land: outlines, routes and labels.
import browser
import ../plane/disk { Point }
import ../plane/placing { Placed }
import ../rules/cord { Cord }
import ../rules/land { Plot }
import ../rules/survey { Survey }
import ../rules/towns { Town }
import ../rules/trade { Trade }
import ./brush { whole_tile }
import ./easel { Easel }

pub const vermilion = "#c8452f"
pub const plum = "#7a2f5f"
const indigo = "#2c4a8a"

// A few white words on a colored pill, centered on a pixel.
pub fn tag(easel: Easel, words: Str, at: Point, color: Str) {
  pen = easel.pen
  pen.font = "600 13px system-ui, sans-serif"
  pen.text_align = :center
  pen.text_baseline = :middle
  half = max(pen.measure_text(words).width / 2.0 + 7.0, 10.0)
  pen.begin_path()
  pen.round_rect(at.x - half, at.y - 10.0, 2.0 * half, 20.0, 10.0)
  pen.fill_style = color
  pen.fill()
  pen.fill_style = "white"
  pen.fill_text(words, at.x, at.y + 0.5)
}

// The nearest pixel that's at least `margin` inside the rim.
pub fn inside_rim(easel: Easel, at: Point, margin: F64) -> Point {
  easel.lens.to_pixel(easel.lens.to_disk(at.x, at.y).limited_to(1.0 - margin / easel.lens.radius))
}

pub fn outline(easel: Easel, tile: Placed) {
  brush = easel.brush_on(tile)
  easel.pen.line_join = :round
  brush.stroke(whole_tile, "rgb(255 255 255 / 0.95)", (brush.width / 40.0).clamp(1.5, 3.0))
}

// A line that runs straight along the ground from each point of the disk to the next.
pub fn line(easel: Easel, points: [Point], color: Str, dashes: [F64] = []) {
  pen = easel.pen
  pen.begin_path()
  for at in 1..points.size {
    for part in 0..=24 {
      pixel = easel.lens.to_pixel(disk.between(points[at - 1], points[at], F64(part) / 24.0))
      pen.line_to(pixel.x, pixel.y)
    }
  }

  pen.line_cap = :round
  pen.line_width = 3
  pen.stroke_style = color
  pen.set_line_dash(dashes)
  pen.stroke()
  pen.set_line_dash(List<F64>())
}

// Dots the way that a hamlet's carrier takes.
pub fn route(easel: Easel, survey: Survey, hamlet: Plot) {
  way = survey.roads.way(hamlet) else return
  line(easel, way.map(plot => easel.seen(plot)), "#8a5f23", dashes: [0.1, 8.0])
}

// Dots the road from a town's market to the nearest other.
pub fn trade_road(easel: Easel, trade: Trade, town: Town) {
  road = trade.nearest(town) else return
  line(easel, road.way.map(plot => easel.seen(plot)), plum, dashes: [0.1, 7.0])
}

// Labels what's built but not working, where there's room for the words.
pub fn troubles(easel: Easel, survey: Survey) {
  for plot in land.plots {
    trouble = survey.trouble_at(plot) else continue
    seen = easel.seen(plot)
    width = easel.lens.tile_width(seen)
    if width < 30.0 { continue }
    tag(easel, if width > 70.0 { trouble.label } else { "!" }, easel.lens.to_pixel(seen), "#6b4a32")
  }
}

// Draws a cord with its steps counted along it, and the longer way round in dots.
pub fn cord(easel: Easel, stretched: Cord) {
  if stretched.sag() > 0 and stretched.way_round is some(way_round) {
    line(easel, way_round.map(plot => easel.seen(plot)), indigo, dashes: [0.1, 6.0])
  }

  points = stretched.way.map(plot => easel.seen(plot))
  line(easel, points, indigo)
  for count, seen in points {
    if count == 0 or count == stretched.length() or easel.lens.tile_width(seen) > 30.0 {
      tag(easel, "{count}", easel.lens.to_pixel(seen.limited_to(0.965)), indigo)
    }
  }
}

// It's easy to get lost here, so the rim shows the way to the shrine once that's too small to see.
pub fn signpost(easel: Easel) {
  seen = easel.seen(land.shrine)
  if seen.depth() < 4.0 { return }
  post = seen.limited_to(1.0 - 42.0 / easel.lens.radius)
  line(easel, [post, seen.limited_to(0.99)], vermilion)
  tag(easel, "Shrine", easel.lens.to_pixel(post), vermilion)
}
