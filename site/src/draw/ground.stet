// Paints what lies flat: grass, water, lanes and the border.
import ../plane/tiling { Side }
import ../rules/land { Plot }
import ../rules/layout { Piece, is_spring }
import ../rules/survey { Survey }
import ./brush { Brush, Shape, arm, blob, polygon, whole_tile }
import ./marks { vermilion }

// The grass of each ring, which alternates so that the rings can be counted.
const grass: List<Text> = [
  "#b9d27f", "#b9d27f", "#a5c673", "#bfd07c", "#a2bf70", "#c6cc7e", "#a9b86f",
]

const forest: List<Text> = ["#3f6b58", "#44725c", "#3b6654"]

const lawn = "#e6dc8a"
const leaves = "#4d8046"
const water = "#4fa8c9"
const bright_water = "#62b6d3"
const paddy_water = "#8fcfc4"
const dry_mud = "#c2a274"
const earth = "#ecd9a5"
const trodden_earth = "#c4a96d"
const edge_shade = "rgb(30 60 30 / 0.2)"
const planks = "#c2593a"
const stone = "#d9d2b4"
const turf = "#8a8a4c"

// A shape in the middle of a tile, and one that joins it to the side that's ahead.
data Channel { hub: Shape, spoke: Shape }

fn channel(half: F64) -> Channel { Channel { hub: blob(half), spoke: arm(half) } }

const lane_verge = channel(0.27)
const lane = channel(0.22)
const canal_bank = channel(0.42)
const canal = channel(0.32)
const canal_middle = channel(0.14)
const sluice = arm(0.06)
const bund = Channel { hub: blob(0.95, 7.0), spoke: arm(0.95) }
const pool = Channel { hub: blob(0.87, 7.0), spoke: arm(0.87) }
const yard = Channel { hub: blob(0.8, 3.5), spoke: arm(0.8) }
const thicket = Channel { hub: blob(0.95, 7.0), spoke: arm(0.95) }
const pond_bank = blob(0.9, 2.6)
const pond = blob(0.8, 2.6)
const pond_middle = blob(0.58, 2.3)
const island = blob(0.4)

const deck = Channel {
  hub: brush.square(0.27),
  spoke: polygon([(0.0, 0.27), (0.0, -0.27), (0.6, -0.27), (0.6, 0.27)]),
}

const border = polygon([(0.9, 1.0), (0.9, -1.0), (1.0, -1.0), (1.0, 1.0)])

pub fn paint_wild(brush: Brush, luck: Size) {
  brush.fill(whole_tile, forest[luck % forest.size])
  paint_edges(brush)
}

pub fn paint_grass(brush: Brush, plot: Plot, is_enclosed: Bool) {
  brush.fill(whole_tile, if is_enclosed { lawn } else { grass[land.ring(plot)] })
  for side in Side.all {
    if land.beside(plot, side) is none { brush.facing(side).fill(border, vermilion) }
  }
}

pub fn paint_edges(brush: Brush) {
  if brush.width > 4.0 {
    brush.stroke(whole_tile, edge_shade, min(brush.width / 60.0, 1.5))
  }
}

pub fn paint_piece(brush: Brush, plot: Plot, survey: Survey) {
  if is_spring(plot) { return paint_spring(brush, plot, survey) }
  if brush.is_rough() { return paint_speck(brush, survey.layout.at(plot)) }
  match survey.layout.at(plot) {
    :meadow => {}
    :paddy => paint_paddy(brush, plot, survey)
    :canal => paint_canal(brush, plot, survey)
    :lane => paint_lane(brush, plot, survey)
    :bridge => {
      paint_canal(brush, plot, survey)
      paint_lane(brush, plot, survey)
      paint(brush, deck, roads_from(plot, survey), planks)
    }
    :hamlet | :granary => {
      paint_lane(brush, plot, survey)
      paint(brush, yard, sides_where(plot, next => survey.layout.at(next) == :hamlet), earth)
    }
    :hedge => {
      paint(brush, thicket, sides_where(plot, next => survey.layout.at(next) == :hedge), leaves)
    }
  }
}

// Most plots are only a few pixels wide, where a dab of one color looks the same and is far
// quicker.
fn paint_speck(brush: Brush, piece: Piece) {
  match piece {
    :meadow => {}
    :paddy => brush.fill(pool.hub, paddy_water)
    :canal | :bridge => brush.fill(yard.hub, water)
    :lane | :hamlet | :granary => brush.fill(yard.hub, earth)
    :hedge => brush.fill(thicket.hub, leaves)
  }
}

fn paint(brush: Brush, shapes: Channel, sides: [Side], color: Str) {
  brush.fill_joined(shapes.hub, shapes.spoke, sides, color)
}

fn sides_where(plot: Plot, joins: fn(Plot) -> Bool) -> List<Side> {
  Side.all.filter(side => land.beside(plot, side) is some(next) and joins(next))
}

fn roads_from(plot: Plot, survey: Survey) -> List<Side> {
  sides_where(plot, next => survey.layout.at(next).is_walkable())
}

fn channels_from(plot: Plot, survey: Survey) -> List<Side> {
  sides_where(plot, next => is_spring(next) or survey.layout.at(next).is_channel())
}

fn paint_lane(brush: Brush, plot: Plot, survey: Survey) {
  sides = roads_from(plot, survey)
  paint(brush, lane_verge, sides, trodden_earth)
  paint(brush, lane, sides, earth)
}

fn paint_canal(brush: Brush, plot: Plot, survey: Survey) {
  sides = channels_from(plot, survey)
  paint(brush, canal_bank, sides, stone)
  if not survey.water.flows_in(plot) { return paint(brush, canal, sides, dry_mud) }
  paint_sluices(brush, sides_where(plot, next => survey.layout.at(next) == :paddy))
  paint(brush, canal, sides, water)
  paint(brush, canal_middle, sides, bright_water)
}

fn paint_spring(brush: Brush, plot: Plot, survey: Survey) {
  sides = channels_from(plot, survey)
  paint(brush, Channel { hub: pond_bank, spoke: canal_bank.spoke }, sides, stone)
  paint_sluices(brush, sides_where(plot, next => survey.layout.at(next) == :paddy))
  paint(brush, Channel { hub: pond, spoke: canal.spoke }, sides, water)
  paint(brush, Channel { hub: pond_middle, spoke: canal_middle.spoke }, sides, bright_water)
  if plot == land.shrine { brush.fill(island, stone) }
}

fn paint_paddy(brush: Brush, plot: Plot, survey: Survey) {
  is_flooded = survey.water.floods(plot)
  sides = sides_where(plot, next => survey.layout.at(next) == :paddy)
  paint(brush, bund, sides, turf)
  if is_flooded {
    paint_sluices(brush, sides_where(plot, next => survey.water.flows_in(next)))
  }

  // A low bank is left between a flooded paddy and a dry one.
  level = sides.filter(side => {
    land.beside(plot, side) is some(next) and survey.water.floods(next) == is_flooded
  })

  paint(brush, pool, level, if is_flooded { paddy_water } else { dry_mud })
}

fn paint_sluices(brush: Brush, sides: [Side]) {
  for side in sides { brush.facing(side).fill(sluice, water) }
}
