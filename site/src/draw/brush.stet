// Paints shapes that lie flat on a tile, and bend with it.
import browser
import math { tau }
import ../plane/disk { Isometry, Point }
import ../plane/lens { Lens }
import ../plane/placing { on_tile }
import ../plane/tiling { Side }

// An outline on the middle tile. Small tiles use `rough`, which has fewer points.
pub type Shape { fine: List<Point>, rough: List<Point> }

// Tiles that are narrower than this many pixels get rough outlines.
const rough_width = 6.0

pub fn polygon(corners: [(F64, F64)]) -> Shape {
  Shape { fine: polygon_points(corners, 3.0), rough: polygon_points(corners, 1.0) }
}

// The sides are curved in the disk, so each gets `density` points for a unit of its length.
fn polygon_points(corners: [(F64, F64)], density: F64) -> List<Point> {
  var points = List<Point>()
  for at, (x, y) in corners {
    (next_x, next_y) = corners[(at + 1) % corners.size]
    parts = ((next_x - x).hypot(next_y - y) * density).round().to_int_clamped(low: 1)
    for part in 0..parts {
      along = F64(part) / F64(parts)
      points.push(on_tile(x + (next_x - x) * along, y + (next_y - y) * along))
    }
  }

  points
}

pub fn square(half: F64) -> Shape {
  polygon([(half, half), (-half, half), (-half, -half), (half, -half)])
}

// A strip from the middle of the tile to the side that's ahead.
pub fn arm(half: F64) -> Shape {
  polygon([(0.0, half), (0.0, -half), (1.01, -half), (1.01, half)])
}

// A circle at a `squareness` of 2, which grows corners as that goes up.
pub fn blob(half: F64, squareness: F64 = 2.0) -> Shape {
  Shape { fine: blob_points(half, squareness, 40), rough: blob_points(half, squareness, 8) }
}

fn blob_points(half: F64, squareness: F64, count: Size) -> List<Point> {
  List.filled_by(count, at => {
    way = Point.polar(1.0, tau * F64(at) / F64(count))
    length =
      half / (way.x.abs().pow(squareness) + way.y.abs().pow(squareness)).pow(1.0 / squareness)
    on_tile(way.x * length, way.y * length)
  })
}

pub const whole_tile = square(1.0)

// `width` is about how many pixels wide the tile is.
pub data Brush { pen: CanvasRenderingContext2D, lens: Lens, frame: Isometry, width: F64 }

pub fn Brush.new(pen: CanvasRenderingContext2D, lens: Lens, frame: Isometry) -> Brush {
  Brush { pen, lens, frame, width: lens.tile_width(frame.center()) }
}

pub fn Brush.is_rough(self) -> Bool { @width < rough_width }

// The same brush, for which `side` is ahead.
pub fn Brush.facing(self, side: Side) -> Brush {
  Brush { ..self, frame: @frame.after(placing.turn_to(side)) }
}

pub fn Brush.fill(self, shape: Shape, color: Str) {
  @pen.begin_path()
  @trace(shape)
  @pen.fill_style = color
  @pen.fill()
}

// Fills a shape together with a copy of `spoke` that's turned toward each of the sides.
pub fn Brush.fill_joined(self, hub: Shape, spoke: Shape, sides: [Side], color: Str) {
  @pen.begin_path()
  @trace(hub)
  for side in sides { @facing(side).trace(spoke) }
  @pen.fill_style = color
  @pen.fill()
}

pub fn Brush.stroke(self, shape: Shape, color: Str, pixels: F64) {
  @pen.begin_path()
  @trace(shape)
  @pen.close_path()
  @pen.stroke_style = color
  @pen.line_width = pixels
  @pen.stroke()
}

fn Brush.trace(self, shape: Shape) {
  for at, point in if @is_rough() { shape.rough[..] } else { shape.fine[..] } {
    pixel = @lens.to_pixel(@frame.apply(point))
    if at == 0 { @pen.move_to(pixel.x, pixel.y) } else { @pen.line_to(pixel.x, pixel.y) }
  }
}
