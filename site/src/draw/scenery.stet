// Chooses what stands on each tile: houses, trees, and rice in its rows.
import math { tau }
import random
import ../plane/disk { Point }
import ../plane/placing { on_tile }
import ../rules/land { Plot }
import ../rules/layout { is_spring }
import ../rules/survey { Survey }
import ./brush { Brush }
import ./sprites { Prop, Sprite }

// Buildings show on tiles that are this many pixels wide, and plants on the wider ones.
pub const building_width = 5.0
const plant_width = 22.0

pub const corners: List<(F64, F64)> = [(0.52, 0.52), (-0.52, 0.52), (-0.52, -0.52), (0.52, -0.52)]

// A prop at a point of the brush's tile.
pub fn stand(brush: Brush, sprite: Sprite, x: F64, y: F64, size: F64 = 1.0) -> Prop {
  seen = brush.frame.apply(on_tile(x, y))
  Prop { sprite, at: brush.lens.to_pixel(seen), width: size * brush.lens.tile_width(seen) }
}

// A prop whose foot is a little below the middle of the tile, so that it looks centered.
pub fn stand_centered(brush: Brush, sprite: Sprite, size: F64, drop: F64) -> Prop {
  prop = stand(brush, sprite, 0.0, 0.0, size: size)
  Prop { ..prop, at: prop.at + Point { y: drop * prop.width } }
}

pub fn on_plot(brush: Brush, plot: Plot, survey: Survey) -> List<Prop> {
  if brush.width < building_width { return [] }
  if plot == land.shrine { return [stand_centered(brush, :pagoda, 1.15, 0.06)] }
  match survey.layout.at(plot) {
    :hamlet => hamlet(brush, plot)
    :granary => [stand_centered(brush, :granary, 1.3, 0.14)]
    _ if brush.width < plant_width => []
    _ if is_spring(plot) => [stand(brush, :lilies, 0.3, 0.3), stand(brush, :lilies, -0.4, -0.1)]
    :meadow => meadow(brush, plot)
    :paddy => rows(brush, crop_of(plot, survey), if brush.width > 60.0 { 5 } else { 3 })
    :hedge => rows(brush, :bush, 3)
    :lane | :canal | :bridge => []
  }
}

// Rice only ripens where a village works it.
fn crop_of(plot: Plot, survey: Survey) -> Sprite {
  if not survey.water.floods(plot) { return :stubble }
  if survey.village_of(plot) is none { :seedlings } else { :rice }
}

fn rows(brush: Brush, sprite: Sprite, count: Int) -> List<Prop> {
  var props = List<Prop>()
  spacing = 1.6 / F64(count)
  for row in 0..count {
    for column in 0..count {
      (x, y) = (spacing * F64(row - count / 2), spacing * F64(column - count / 2))
      props.push(stand(brush, sprite, x, y, size: if count == 3 { 1.25 } else { 0.9 }))
    }
  }

  props
}

fn hamlet(brush: Brush, plot: Plot) -> List<Prop> {
  List.filled_by(4, at => {
    (x, y) = corners[(at + plot) % 4]
    prop = stand(brush, if at == 0 { :blossom } else { :house }, x, y, size: 0.9 + 0.06 * F64(at))
    Prop { ..prop, at: prop.at + Point { y: 0.1 * prop.width } }
  })
}

fn meadow(brush: Brush, plot: Plot) -> List<Prop> {
  var luck = random.new(u64(plot))
  List.filled_by(5, at => {
    way = Point.polar(0.25 + 0.45 * luck.float(), tau * (F64(at) + 0.6 * luck.float()) / 5.0)
    stand(brush, plant_for(luck.below(24)), way.x, way.y)
  })
}

table plant_for(roll: Int) -> Sprite {
  0     => :blossom
  1..=2 => :tree
  3..=7 => :flowers
  else  => :tuft
}

// A wild tile has no fixed front, so its trees stand the same way whichever side is ahead.
pub fn on_wild(brush: Brush, luck: Size) -> List<Prop> {
  if brush.width < 2.0 * building_width { return [] }
  middle = stand_centered(brush, if luck % 7 == 0 { :blossom } else { :pine }, 1.0, 0.15)
  if brush.width < plant_width or luck % 3 == 0 { return [middle] }
  [middle] + corners.map(((x, y)) => stand(brush, :pine, x, y, size: 0.7))
}
