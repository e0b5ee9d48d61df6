// Draws the towns. Each has a square just beyond its gate, and three quarters round that.
import browser
import math { tau }
import ../plane/disk { Point }
import ../plane/placing { Placed }
import ../plane/sight
import ../plane/tiling { Side, Tile }
import ../rules/land
import ../rules/towns { Town }
import ./brush { Brush, arm, blob, whole_tile }
import ./easel { Easel }
import ./marks
import ./scenery { building_width, corners, stand, stand_centered }
import ./sprites { Prop, Sprite }

const quarters: List<Placed> = Town.all.flat_map(town => {
  [Side.ahead, :left, :right].map(side => sight.square_of(town).across(side))
})

const tiles: List<Placed> = Town.all.map(sight.square_of) + quarters
const covered: Set<Tile> = Set.of(tiles.map(placed => placed.stance.tile))

const crossing = blob(0.45)
const street = arm(0.22)

// A lit lantern that's far away is drawn as if on a tile this many pixels wide, to stay in sight.
const least_lantern_width = 40.0

// How far a flame is above the foot of its post, in widths of its tile.
const flame_height = 0.3

pub fn covers(wild: Placed) -> Bool { covered.has(wild.stance.tile) }

expect tiles.all(placed => land.plot_at(placed.stance.tile) is none)

pub fn paint_streets(easel: Easel) {
  for tile in tiles {
    brush = easel.brush_on(tile)
    brush.fill(whole_tile, "#b9a98c")
    brush.fill_joined(crossing, street, Side.all, "#ddd3bd")
  }
}

pub fn buildings(easel: Easel) -> List<Prop> {
  var props = List<Prop>()
  for town in Town.all {
    props.push(stand(easel.brush(town.gate), :gateway, 1.0, 0.0))
    props.push(lantern_of(easel, town))
  }

  for at, quarter in quarters {
    sprite = if at % 3 == 0 { Sprite.pagoda } else if at % 2 == 0 { :blossom } else { :tree }
    props.push(stand_centered(easel.brush_on(quarter), sprite, 1.2, 0.1))
  }

  for tile in tiles {
    for (x, y) in corners {
      props.push(stand(easel.brush_on(tile), :townhouse, 1.2 * x, 1.2 * y))
    }
  }

  props.filter(prop => prop.width >= building_width)
}

fn lantern_of(easel: Easel, town: Town) -> Prop {
  stand_centered(easel.brush_on(sight.square_of(town)), :lantern, 1.0, 0.04)
}

fn flame_of(lantern: Prop) -> Point { lantern.at - Point { y: flame_height * lantern.width } }

// A lit lantern whose flame is at this pixel.
pub fn lit_at(flame: Point, width: F64) -> Prop {
  Prop { sprite: :lit_lantern, at: flame + Point { y: flame_height * width }, width }
}

pub fn paint_lit_lantern(easel: Easel, town: Town) {
  unlit = lantern_of(easel, town)
  lit = lit_at(
    marks.inside_rim(easel, flame_of(unlit), 10.0),
    max(unlit.width, least_lantern_width),
  )
  glow(easel, lit)
  easel.sprites.draw(easel.pen, [lit])
}

pub fn glow(easel: Easel, lantern: Prop) {
  (at, radius) = (flame_of(lantern), 0.5 * lantern.width)
  light = easel.pen.create_radial_gradient(at.x, at.y, 0, at.x, at.y, radius)
  light.add_color_stop(0, "rgb(255 226 130 / 0.9)")
  light.add_color_stop(1, "rgb(255 170 60 / 0)")
  easel.pen.begin_path()
  easel.pen.arc(at.x, at.y, radius, 0, tau)
  easel.pen.fill_style = light
  easel.pen.fill()
}

// A distant town is named by its sign on the rim.
pub fn paint_names(easel: Easel) {
  for town in Town.all {
    if sight.is_distant(easel.camera, town) { continue }
    post = lantern_of(easel, town)
    above = post.at - Point { y: 0.46 * post.width + 12.0 }
    marks.tag(easel, town.label, marks.inside_rim(easel, above, 40.0), marks.plum)
  }
}
