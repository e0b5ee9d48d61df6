// The things that stand upright. Each is drawn with its foot at the origin, on a tile 100 wide.
import browser
import ../plane/disk { Point }

pub type Sprite =
  | house
  | granary
  | pagoda
  | townhouse
  | gateway
  | lantern
  | lit_lantern
  | tree
  | blossom
  | pine
  | bush
  | tuft
  | flowers
  | lilies
  | seedlings
  | rice
  | stubble
  | walker
  | striding
  | sacks
  | duck
  | dragon_head
  | dragon_coil

// Each layer is a color and an SVG path, from the back to the front.
fn layers_of(sprite: Sprite) -> List<(Text, Text)> {
  match sprite {
    :house => [
      (shadow, oval(2, 0, 20, 4)),
      ("#fbf3dc", "M-14 0V-14H14V0Z"),
      ("#6b4a32", "M-14 0V-14h2V0ZM12 0V-14h2V0ZM-7 0V-9h6V0ZM3-5V-9h6v4Z"),
      ("#c9973f", "M-20-11Q-13-19-9-29H9Q13-19 20-11Q0-9-20-11Z"),
      ("#ad7c30", "M20-11Q13-19 9-29H4Q7-18 11-10.3Z"),
      ("#6b4a32", "M-11-28l-1-4H12l-1 4Z"),
    ]
    :granary => [
      (shadow, oval(3, 0, 36, 7)),
      ("#553826", "M-24 0V-14h5V0ZM-9 0V-14h4V0ZM5 0V-14h4V0ZM19 0V-14h5V0ZM-29-12v-4H29v4Z"),
      ("#fdf8ea", "M-24-16V-42H24V-16Z"),
      ("#7a5236", "M-24-16v-8H24v8ZM-7-16V-36H7V-16Z"),
      ("#c8452f", "M-38-41Q-24-46-16-66H16Q24-46 38-41Q0-34-38-41Z"),
      ("#a23422", "M38-41Q24-46 16-66H8Q13-48 22-38.6ZM-19-64l-3-7q22 4 44 0l-3 7Z"),
      ("#f2cf63", oval(0, -51, 5, 5)),
    ]
    :pagoda => [
      (shadow, oval(1, 0, 17, 4)),
      ("#c8452f", "M-11 0V-16H11V0ZM-9-20V-33H9V-20ZM-6-37V-48H6V-37Z"),
      ("#fbe9b8", "M-3 0V-9h6V0ZM-3-23v-5h6v5ZM-2-39v-4h4v4Z"),
      ("#33464f", eaves(21, -13) + eaves(17, -30) + eaves(13, -45)),
      ("#e0b243", "M-1.5-53L0-67 1.5-53Z" + oval(0, -57, 3, 2)),
    ]
    :townhouse => [
      (shadow, oval(2, 0, 19, 4)),
      ("#fdf8ea", "M-14 0V-15H14V0ZM-10-17V-29H10V-17Z"),
      ("#7a2f5f", "M-10 0V-9h8V0ZM3-4V-9h8v5ZM-6-21v-4h4v4ZM2-21v-4h4v4Z"),
      ("#4a6472", "M-19-12L-11-19H11L19-12Q0-10-19-12ZM-16-27Q-9-30-7-37H7Q9-30 16-27Q0-25-16-27Z"),
      ("#33464f", "M-8-36l-2-3H10l-2 3Z"),
    ]
    :gateway => [
      ("#a23422", "M-11 2V-15h2.4V2ZM8.6 2V-15H11V2ZM-13-10v-1.8H13v1.8Z"),
      ("#33464f", "M-17-17Q-10-16-8-20H8Q10-16 17-17Q14-13.5 0-14-14-13.5-17-17Z"),
      ("#e0b243", "M-3-10v-4h6v4Z"),
    ]
    :lantern => [(Text(shadow), oval(1, 0, 8, 2)), ("#553826", "M-5 0L-1.2-4V-21h2.4V-4L5 0Z")]
      + paper_lantern("#7d6f68", "#9a8d84")
    :lit_lantern => paper_lantern("#f0562f", "#ffe28a")
    :tree => crowned("#4f8a4b", "#6aa456")
    :blossom => crowned("#e79aa8", "#f7c6cc")
    :pine => [
      ("#1f3f36", "M-2 0V-8h4V0ZM-16-6L-7-20h-5L-4-32H-8L0-46 8-32H4L12-20H7L16-6Z"),
      ("#2f5c49", "M-16-6L-7-20h-5L-4-32H-8L0-46V-6Z"),
    ]
    :bush => [
      ("#2f5f38", oval(-8, -6, 11, 9) + oval(8, -6, 11, 9) + oval(0, -13, 12, 11)),
      ("#5f9d4f", oval(-9, -9, 7, 5) + oval(-1, -16, 8, 6) + oval(8, -10, 6, 4)),
      ("#fbf3dc", oval(-5, -13, 1, 1) + oval(4, -18, 1, 1) + oval(9, -7, 1, 1)),
    ]
    :tuft => [("#7ba254", blades(6))]
    :flowers => [
      ("#7ba254", blades(5)),
      ("#fffbea", oval(-4, -6, 2, 2) + oval(1, -8, 2, 2) + oval(5, -4, 2, 2)),
    ]
    :lilies => [
      ("#5c9e5a", oval(0, 0, 6, 3) + oval(8, 3, 4, 2)),
      ("#f9c9d4", "M0 0L-4-4l3 1 1-4 1 4 3-1Z"),
    ]
    :seedlings => [("#4f9a4e", blades(7))]
    :rice => [
      ("#6bb3a8", oval(0, 0, 5, 1)),
      ("#4f9140", blades(13)),
      ("#f0c93f", "M-5-9q-4 0-5 4-1-7 6-7ZM5-9q4 0 5 4 1-7-6-7ZM0-12q2-4 6-3-4-4-8 2Z"),
    ]
    :stubble => [("#97784c", blades(4))]
    :walker => villager("M-3 0V-8h2.5V0ZM.5 0V-8H3V0Z")
    :striding => villager("M-6 0L-2-8H1L-3.5 0ZM3.5 0L-1-8H2L6 0Z")
    :sacks => [
      ("#553826", "M-14-16.5H14v1.3H-14ZM-12-16v7h-.7v-7ZM12-16v7h.7v-7Z"),
      ("#8a5f23", oval(-12, -6, 6, 6) + oval(12, -6, 6, 6)),
      ("#ffd84d", oval(-12, -6, 5, 5) + oval(12, -6, 5, 5)),
    ]
    :duck => [
      ("#5ea89f", oval(0, 0, 10, 2)),
      ("#fffdf5", "M-9-8q4 3 9 2h5q3 6-3 7h-6q-5-2-5-9Z" + oval(4, -9, 3, 3)),
      ("#ee8f2b", "M6.5-10l4 1.5-4 1Z"),
    ]
    :dragon_head => [
      ("#ffd75e", "M-4-27L-14-42-1-30 -3-43 5-28ZM-6-28l-12 1 6 4-7 4 7 2-4 6 12-2Z"),
      ("#f0452f", oval(0, -21, 11, 9) + "M4-27L19-25q4 3 0 6L9-18l8 4-1 3L2-13Z"),
      ("#fffdf5", oval(4, -24, 3, 3) + "M11-18.3l2 3 1-3.3ZM15-18.7l2 3 1-3.3Z"),
      ("#3a2a22", oval(5, -24, 1, 2)),
    ]
    :dragon_coil => [
      ("#ffd75e", oval(0, 0, 8, 8) + "M-4-6L0-14 4-6Z"),
      ("#f0452f", oval(0, -1, 7, 6)),
    ]
  }
}

const shadow = "rgb(40 40 20 / 0.18)"

fn oval(x: Int, y: Int, across: Int, down: Int) -> Text {
  "M{x - across} {y}a{across} {down} 0 1 1 {2 * across} 0a{across} {down} 0 1 1 {-2 * across} 0Z"
}

fn blades(height: Int) -> Text {
  (side, low) = (height / 2, height * 4 / 5)
  "M-1.5 0L{-side} {-low} -.7 -3 0 {-height} .7 -3 {side} {-low} 1.5 0Z"
}

fn eaves(half: Int, y: Int) -> Text {
  "M{-half} {y - 2}Q{-half / 2} {y - 2} {-half / 4} {y - 9}H{half / 4}"
    + "Q{half / 2} {y - 2} {half} {y - 2}Q0 {y + 3} {-half} {y - 2}Z"
}

fn crowned(dark: Str, light: Str) -> List<(Text, Text)> {
  [
    (shadow, oval(1, 0, 11, 3)),
    ("#6b4a32", "M-2 0L-1-14H1L2 0Z"),
    (dark, oval(-6, -16, 8, 7) + oval(6, -16, 8, 7) + oval(0, -23, 9, 8)),
    (light, oval(-7, -18, 5, 4) + oval(-1, -25, 6, 5)),
  ]
}

fn paper_lantern(paper: Str, heart: Str) -> List<(Text, Text)> {
  [("#3a2a22", "M-5-19V-41H5V-19Z"), (paper, oval(0, -30, 10, 9)), (heart, oval(0, -30, 5, 8))]
}

fn villager(legs: Str) -> List<(Text, Text)> {
  [
    (shadow, oval(0, 0, 8, 2)),
    ("#3a2a22", legs),
    ("#2c4a8a", "M-5-6L-3.5-17h7L5-6Z"),
    ("#f0c49a", oval(0, -19, 3, 3)),
    ("#8a5f23", "M-10.5-19L0-27.5 10.5-19Q0-17.5-10.5-19Z"),
    ("#f8e7ae", "M-9-19.7L0-26.7 9-19.7Q0-18.5-9-19.7Z"),
  ]
}

// The browser's own paths for every sprite, which are made once.
pub type Sprites { layers: List<List<(Text, Path2D)>> }

pub fn Sprites.new() -> Sprites {
  var layers = List<List<(Text, Path2D)>>()
  for sprite in Sprite.all {
    layers.push(layers_of(sprite).map(((color, path)) => (color, Path2D(path))))
  }

  Sprites { layers }
}

// A sprite at a pixel, on a tile that's `width` pixels wide.
pub data Prop { sprite: Sprite, at: Point, width: F64, faces_left: Bool = false }

// Draws the props from the top of the picture down, so that the lower ones are in front.
pub fn Sprites.draw(self, pen: CanvasRenderingContext2D, take props: List<Prop>) {
  props.sort_with((a, b) => a.at.y < b.at.y)
  for prop in props {
    scale = prop.width / 100.0
    pen.save()
    pen.transform(if prop.faces_left { -scale } else { scale }, 0, 0, scale, prop.at.x, prop.at.y)
    for (color, path) in @layers[Int(prop.sprite)] {
      pen.fill_style = color
      pen.fill(path, :nonzero)
    }

    pen.restore()
  }
}
