// What a camera sees of the land and of the wilds round it.
import math
import ../rules/land { Plot }
import ../rules/towns { Town }
import ./camera { Camera }
import ./disk { Isometry, Point }
import ./placing { Placed }
import ./tiling { Side }

// Tiles that are farther than this from the middle of the view are a pixel or two wide.
pub const horizon = 5.9

const frames: List<Isometry> = land.plots.map(plot => placing.follow(land.route_to(plot)).frame)

const squares: List<Placed> =
  Town.all.map(town => placing.follow(land.route_to(town.gate)).across(:ahead))

pub fn center_of(plot: Plot) -> Point { frames[plot].center() }

// The wild tile just beyond a town's gate.
pub fn square_of(town: Town) -> Placed { squares[Int(town)] }

// From more than two steps or so, a town is too small to carry its name.
pub fn is_distant(camera: Camera, town: Town) -> Bool {
  camera.motion.apply(square_of(town).frame.center()).depth() > 2.3
}

// The motion that takes the middle tile to where the plot is seen.
pub fn frame_of(camera: Camera, plot: Plot) -> Isometry { camera.motion.after(frames[plot]) }

// The tile that's seen at a point of the disk, or none if the point is past the horizon.
pub fn tile_at(camera: Camera, seen: Point) -> Placed? {
  if seen.length() > disk.radius_at(horizon) { return none }
  placing.locate(camera.ground_at(seen))
}

pub fn plot_at(camera: Camera, seen: Point) -> Plot? {
  land.plot_at((try tile_at(camera, seen)).stance.tile)
}

pub fn middle_tile(camera: Camera) -> Placed { placing.locate(camera.center()) }

// The middle tile's neighbor that's most nearly in this direction on the screen. It's judged from
// that tile's center, where the four lie at right angles, so that each has an arrow of its own.
pub fn tile_toward(camera: Camera, direction: Point) -> Placed {
  middle = middle_tile(camera)
  to_center = Isometry.shift(camera.motion.apply(middle.frame.center())).inverse()

  // The neighbors are often just on the diagonals. A slight turn settles all four ties one way.
  wanted = Isometry.turn(0.01).apply(direction)
  var best = middle, best_match = -1.0
  for side in Side.all {
    next = middle.across(side)
    seen = to_center.apply(camera.motion.apply(next.frame.center()))
    agreement = seen.x * wanted.x + seen.y * wanted.y
    if agreement > best_match { (best, best_match) = (next, agreement) }
  }

  best
}

pub fn wilds_round(middle: Placed) -> List<Placed> {
  placing.tiles_round(middle, horizon).filter(placed => land.plot_at(placed.stance.tile) is none)
}

// A new game looks up between the two starting lanes, with the shrine below.
pub fn opening_camera() -> Camera {
  diagonal = math.pi / 4.0
  Camera(Point.polar(disk.radius_at(1.4), diagonal), diagonal)
}
