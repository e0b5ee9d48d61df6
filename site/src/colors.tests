// The colors that tests look for. They're written out again here, so that a slip in draw/ shows.
import test_tabs { TestColor }

pub const lane = "#ecd9a5"
pub const water = "#62b6d3"
pub const dry_paddy = "#c2a274"
pub const flooded_paddy = "#8fcfc4"
pub const indigo = "#2c4a8a"
pub const vermilion = "#c8452f"
pub const plum = "#7a2f5f"
pub const dark_lantern = "#9a8d84"
pub const blank = "#00000000"

// As in CSS, a color that isn't opaque has two more digits.
pub fn in_hex(color: TestColor) -> Text {
  alpha = if color.a == 255 { "" } else { color.a.hex(2) }
  "#{color.r.hex(2)}{color.g.hex(2)}{color.b.hex(2)}{alpha}"
}

// Whether it has all its red, as white feathers and lamplight do.
pub fn is_bright(color: Str) -> Bool { color.starts_with("#ff") }

// From 0 for a blank pixel, to 255.
pub fn opacity(color: Str) -> Int { color[7..].parse_digits(16) else 255 }
