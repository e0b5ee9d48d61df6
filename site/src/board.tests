import test_tabs { css, wait }
import ./colors
import ./plane/disk { Point }
import ./player { Player }
import ./rules/land { Plot }

with test_tabs

test "the starting lanes and canal are drawn on their plots" {
  player = Player()
  expect player.color(20) == colors.lane and player.color(29) == colors.lane
  expect player.color(3, x: 0.5) == colors.water
}

test "a paddy is drawn dry until water reaches it, and has ducks once it's enclosed" {
  set_time_limit(2m)
  player = Player()
  player.tab.click("Paddy")
  player.click(21)
  expect player.color(21, x: 0.16, y: 0.16) == colors.dry_paddy
  expect player.color(1, x: -0.78, y: 0.16) == colors.flooded_paddy
  player.click(4)
  expect not has_ducks(player, 4)
  player.tab.click("Hedge")
  for plot in [14, 15, 16] { player.click(plot) }
  expect has_ducks(player, 4)
}

// The ducks swim in a circle, so this looks along it for their white feathers.
fn has_ducks(player: Player, plot: Plot) -> Bool {
  player.hover(6)
  wait(200ms)
  for angle in 0..21 {
    way = Point.polar(0.5, 0.3 * F64(angle))
    back = player.shifted(player.seen(plot, x: way.x, y: way.y), up: 2.0)
    if colors.is_bright(player.life_color(back)) { return true }
  }

  false
}

test "a disk that opens 300 pixels wide is drawn true" {
  player = Player(width: 336, height: 700)
  expect player.tab.bounding_box(css("#land")).width == 300.0
  expect player.color(20) == colors.lane and player.color(3) == colors.water
}

test "both canvases match the disk pixel for pixel, on any screen and after it's turned" {
  set_time_limit(2m)
  (width, height, ratio) = each((336, 700, 1.0), (236, 700, 1.5), (390, 844, 3.0), (1280, 800, 1.0))
  player = Player(width: width, height: height, pixel_ratio: ratio)
  for _ in 0..2 {
    pixels = (player.tab.bounding_box(css("#land")).width * ratio).to_fixed(0)
    for canvas in [css("#landscape"), css("#life")] {
      // These are a canvas's sizes until it's given others.
      expect (player.tab.attribute(canvas, "width") else "300") == pixels
      expect (player.tab.attribute(canvas, "height") else "150") == pixels
    }

    player.tab.resize(height, width, pixel_ratio: ratio)
    wait(400ms)
  }
}
