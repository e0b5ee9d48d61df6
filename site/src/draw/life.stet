// Draws what moves: the carriers, the ducks and the running water.
import browser
import math { tau }
import ../plane/disk { Point }
import ../rules/carriers { Carrier, Delivery, Traffic }
import ../rules/land { Plot }
import ../rules/survey { Survey }
import ../rules/twins { Twins }
import ./brush { Brush }
import ./easel { Easel }
import ./marks
import ./scenery
import ./sprites { Prop }

// A distant carrier is drawn as if on a tile this many pixels wide, to stay in sight.
const least_carrier_width = 34.0

// Where a carrier is in the disk, at some time in beats.
pub fn seen_at(easel: Easel, carrier: Carrier, beats: F64) -> Point {
  disk.between(easel.seen(carrier.was_at), easel.seen(carrier.here), beats.floor_mod(1.0))
}

pub fn paint_carriers(easel: Easel, traffic: Traffic, beats: F64) {
  var props = List<Prop>()
  for _, carrier in traffic.carriers { props.append(carrier_props(easel, carrier, beats)) }
  easel.sprites.draw(easel.pen, props)
}

fn carrier_props(easel: Easel, carrier: Carrier, beats: F64) -> List<Prop> {
  seen = seen_at(easel, carrier, beats)
  tile_width = easel.lens.tile_width(seen)
  if tile_width < 3.0 { return [] }
  width = max(1.1 * tile_width, min(least_carrier_width, 4.0 * tile_width))
  stride = if carrier.was_at == carrier.here { 0.0 } else { (tau * 2.0 * beats).sin() }

  // Each keeps to their own part of the lane, so that those who walk together can all be seen.
  aside = Point.polar(0.03, F64(carrier.home)) + Point { y: 0.11 - 0.012 * stride.abs() }
  at = easel.lens.to_pixel(seen) + aside * width
  body = Prop { sprite: if stride.abs() > 0.6 { :striding } else { :walker }, at, width }
  if carrier.errand is :carrying(_) { [body, Prop { sprite: :sacks, at, width }] } else { [body] }
}

// A pair of ducks paddles round each enclosed paddy.
pub fn paint_ducks(easel: Easel, survey: Survey, beats: F64) {
  var props = List<Prop>()
  for plot in survey.duck_paddies {
    brush = easel.brush(plot)
    if brush.width < 14.0 { continue }
    for lead in [0.0, 0.9] { props.push(duck(brush, F64(plot) + lead + beats / 4.0)) }
  }

  easel.sprites.draw(easel.pen, props)
}

fn duck(brush: Brush, angle: F64) -> Prop {
  (now, soon) = (Point.polar(0.5, angle), Point.polar(0.5, angle + 0.1))
  prop = scenery.stand(brush, :duck, now.x, now.y, size: 1.25)
  Prop { ..prop, faces_left: scenery.stand(brush, :duck, soon.x, soon.y).at.x < prop.at.x }
}

// Glints drift down each canal, away from its spring.
pub fn paint_current(easel: Easel, survey: Survey, beats: F64) {
  easel.pen.fill_style = "rgb(255 255 255 / 0.55)"
  for plot in land.plots {
    source = survey.water.upstream_of(plot) else continue
    if survey.layout.at(plot) == :bridge or survey.layout.at(source) == :bridge { continue }
    for glint in 0..3 {
      along = (beats / 5.0 + F64(glint) / 3.0).floor_mod(1.0)
      if source != land.shrine or along > 0.4 { paint_glint(easel, source, plot, along) }
    }
  }
}

fn paint_glint(easel: Easel, from: Plot, to: Plot, along: F64) {
  seen = disk.between(easel.seen(from), easel.seen(to), along)
  size = 0.055 * easel.lens.tile_width(seen) * (along * tau / 2.0).sin().abs()
  if size < 0.4 { return }
  at = easel.lens.to_pixel(seen)
  easel.pen.begin_path()
  easel.pen.ellipse(at.x, at.y, size, size / 4.0, 0, 0, tau)
  easel.pen.fill()
}

// The count of the sacks that a granary has just taken in floats up from it.
pub fn paint_deliveries(easel: Easel, deliveries: [Delivery], beats: F64) {
  var totals = Map<Plot, Int>()
  for delivery in deliveries { totals.get_or_insert(delivery.granary, 0) += delivery.sacks }
  age = beats.floor_mod(1.0)
  easel.pen.global_alpha = min(1.0, 3.0 * (1.0 - age))
  for granary, sacks in totals {
    seen = easel.seen(granary).limited_to(0.92)
    marks.tag(easel, "+{sacks}", easel.lens.to_pixel(seen) - Point { y: 16.0 * age }, "#8a5f23")
  }

  easel.pen.global_alpha = 1.0
}

// A thread runs between two carriers on twin lanes, and says how many steps apart they are.
pub fn paint_thread(easel: Easel, lanes: Twins, traffic: Traffic, beats: F64) {
  // A test can't read words from the canvas.
  claim before marks.tag(_, words, _, _) {
    any Twins.gap_between(_, _, _, fraction) returned some(gap) {
      identical(fraction, beats.floor_mod(1.0))
        and (words == "{gap}" or words == "{gap.with_noun("step", "steps")} apart")
    }
  }

  left = traffic.carriers.get(lanes.rungs[0].left) else return
  right = traffic.carriers.get(lanes.rungs[0].right) else return
  gap = lanes.gap_between(left, right, beats.floor_mod(1.0)) else return
  (from, to) = (seen_at(easel, left, beats), seen_at(easel, right, beats))
  marks.line(easel, [from, to], marks.vermilion, dashes: [5.0, 6.0])
  middle = disk.between(from, to, 0.5)
  if easel.lens.tile_width(middle) < 30.0 { return }

  // The words would hide the carriers if they were close together on the screen.
  has_room = (from - to).length() * easel.lens.radius > 150.0
  words = if has_room { "{gap.with_noun("step", "steps")} apart" } else { "{gap}" }
  marks.tag(easel, words, easel.lens.to_pixel(middle), marks.vermilion)
}
