// Draws the festival. Dusk falls, dragons dance from town to town, and fireworks go up.
import browser
import math { tau }
import random
import ../plane/disk { Isometry, Point }
import ../plane/placing
import ../rules/land { Plot }
import ../rules/towns { Town, town_count }
import ../rules/trade { Trade }
import ./easel { Easel }
import ./scenery
import ./sprites { Prop, Sprite }
import ./townscape

const spark_colors: List<Text> = ["#ffd75e", "#ff7a8a", "#8fe3ff", "#ffffff", "#e2a6ff"]

// A dragon has this many pieces, and is two steps long.
const dragon_pieces = 22

// This goes under the carriers and the marks, so that play can go on.
pub fn paint(easel: Easel, trade: Trade, beats: F64) {
  paint_dusk(easel)
  paint_parade(easel, trade, beats)
  paint_sky(easel, beats)
}

// It stays light enough to build by in the middle.
fn paint_dusk(easel: Easel) {
  (pen, radius) = (easel.pen, easel.lens.radius)
  dusk = pen.create_radial_gradient(radius, radius, 0, radius, radius, radius)
  dusk.add_color_stop(0, "rgb(70 20 60 / 0.15)")
  dusk.add_color_stop(1, "rgb(16 12 72 / 0.62)")
  pen.fill_style = dusk
  pen.fill_rect(0, 0, 2.0 * radius, 2.0 * radius)
}

fn paint_parade(easel: Easel, trade: Trade, beats: F64) {
  var props = List<Prop>(), hung = Set<Plot>()
  for at, town in Town.all {
    way = trade.way_between(town, Town.all[(at + 1) % town_count]) else panic("all are joined")
    props.append(dragon(easel, way, 0.4 * beats + 2.7 * F64(at)))
    for plot in way { hung.add(plot) }
  }

  for plot in hung { props.append(roadside_lanterns(easel, plot)) }
  draw_glowing(easel, props)
}

fn roadside_lanterns(easel: Easel, plot: Plot) -> List<Prop> {
  brush = easel.brush(plot)
  if brush.width < 12.0 { return [] }
  scenery.corners.map(
    ((x, y)) => hung_at(easel, brush.frame.apply(placing.on_tile(0.7 * x, 0.7 * y)), 0.4)
  )
}

// A lantern whose flame is at a point of the disk.
fn hung_at(easel: Easel, seen: Point, size: F64) -> Prop {
  townscape.lit_at(easel.lens.to_pixel(seen), size * easel.lens.tile_width(seen))
}

// It comes out of one market, weaves along the way, and goes into the other.
fn dragon(easel: Easel, way: [Plot], steps: F64) -> List<Prop> {
  var props = List<Prop>()
  for piece in 0..dragon_pieces {
    along = steps.floor_mod(F64(way.size + 1)) - 2.0 * F64(piece) / F64(dragon_pieces)
    if along < 0.0 or along >= F64(way.size - 1) { continue }
    at = along.floor().to_int_clamped()
    (from, to) = (easel.seen(way[at]), easel.seen(way[at + 1]))
    seen = Isometry.shift(disk.between(from, to, along.floor_mod(1.0)))
      .apply(Point.polar(0.025, 7.0 * along))
    width = easel.lens.tile_width(seen) * (1.0 - 0.025 * F64(piece))
    if width < 4.0 { continue }

    // The head's foot is set low, so that it's drawn in front of the neck.
    (sprite, drop) = if piece == 0 { (Sprite.dragon_head, 0.2) } else { (Sprite.dragon_coil, 0.0) }
    props.push(Prop {
      sprite,
      at: easel.lens.to_pixel(seen) + Point { y: drop * width },
      width,
      faces_left: to.x < from.x,
    })
  }

  props
}

fn draw_glowing(easel: Easel, take props: List<Prop>) {
  for prop in props {
    if prop.sprite == :lit_lantern { townscape.glow(easel, prop) }
  }

  easel.sprites.draw(easel.pen, props)
}

// The sky stays with the disk, so there's something to see from anywhere.
fn paint_sky(easel: Easel, beats: F64) {
  for rocket in 0..6 {
    time = beats / 3.0 + F64(rocket) / 6.0
    paint_burst(easel, 6 * time.floor().to_int_clamped(low: 0) + rocket, time.floor_mod(1.0))
  }
}

// `age` runs from 0 to 1.
fn paint_burst(easel: Easel, number: Int, age: F64) {
  var luck = random.new(u64(number))
  pen = easel.pen
  middle = Point.polar(0.5 + 0.25 * luck.float(), 2.4 * F64(number)) - Point { y: 0.05 * age * age }
  reach = (0.18 + 0.12 * luck.float()) * (1.0 - (1.0 - age).pow(3.0))
  pen.begin_path()
  for spark in 0..54 {
    way = Point.polar(reach * (1.0 - 0.27 * F64(spark % 3)), tau * F64(spark) / 54.0)
    (tail, tip) =
      (easel.lens.to_pixel(middle + way * (0.6 + 0.38 * age)), easel.lens.to_pixel(middle + way))
    pen.move_to(tail.x, tail.y)
    pen.line_to(tip.x, tip.y)
  }

  pen.global_alpha = min(1.0, 3.0 * (1.0 - age))
  pen.line_cap = :round
  pen.line_width = max(1.5, easel.lens.radius / 140.0)
  pen.stroke_style = spark_colors[number % spark_colors.size]
  pen.stroke()
  pen.global_alpha = 1.0
}
