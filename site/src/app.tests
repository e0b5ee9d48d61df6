import test_tabs { css, wait }
import ./colors
import ./plane/disk { Point }
import ./player { Player }
import ./rules/land { Plot }

with test_tabs

test "the starting lanes and canal are drawn on their plots" {
  player = Player()
  expect player.color(20) == colors.lane and player.color(29) == colors.lane
  expect player.color(3, x: 0.5) == colors.water
}

test "a click glides a plot to the middle, and the button glides back to the shrine" {
  set_time_limit(2m)
  var player = Player()
  player.click(52)
  player.arrive(52)
  player.tab.hover(css("h1"))
  expect player.text("#place") == "Ring 4" and player.color(52) == colors.lane
  player.tab.click("Glide to the shrine")
  player.arrive(0)
  expect player.text("#place") == "Ring 0" and player.color(3) == colors.water
}

test "the ground follows a drag, and stays put when the mouse is let go" {
  var player = Player()
  (from, to) = (player.seen(52), Point { x: 0.3, y: -0.2 })
  player.point(from)
  player.tab.pointer_down()
  player.point(to)
  player.tab.pointer_up()
  player.camera.drag(from, to)
  player.hover(126)
  expect player.text("#place") == "Ring 5" and player.color(52) == colors.lane
}

test "six quick steps from the shrine reach the border, and a seventh the wilds" {
  set_time_limit(2m)
  var player = Player()
  player.tab.press("h")
  for _ in 0..6 { player.tab.press("up") }
  wait(2s)
  expect player.text("#place") == "Ring 6"
  player.tab.press("up")
  wait(2s)
  expect player.text("#place") == "Beyond the border"
}

test "scrolling down moves the view down, toward the shrine" {
  player = Player()
  player.tab.scroll_by(css("#land"), 0.0, 170.0)
  player.tab.hover(css("h1"))
  expect player.text("#place") == "Ring 0"
}

test "the plot under the mouse is described" {
  player = Player()
  player.hover(10)
  expect player.text("#piece, #place") == "Hamlet | Ring 2"
  expect player.text("#report")
    == "Its village of 2 hamlets works 4 paddies, "
      + "and this carrier takes 2 sacks. The nearest granary is 3 steps away."
}

test "the rings count what's built in each" {
  player = Player()
  expect player.text(".count") == "3 of 4 | 5 of 12 | 2 of 28 | 2 of 64 | 2 of 148 | 0 of 340"
  expect player.text("#total") == "With the shrine, that's 597 plots. On flat land it would be 85."
  player.tab.click("Hedge")
  player.click(21)
  expect player.text(".current .count") == "3 of 28"
}

test "the page fits each size of screen, with the disk and the tools in sight" {
  set_time_limit(2m)
  player = Player()
  for (width, height) in [(360, 740), (820, 1180), (844, 390), (1024, 700)] {
    player.tab.resize(width, height)
    expect not player.tab.overflows_horizontally(css("html"))
    (disk, tools) =
      (player.tab.bounding_box(css("#land")), player.tab.bounding_box(css(".tool-list")))
    expect disk.width >= 300.0 and not disk.overlaps(tools)
    expect max(disk.y + disk.height, tools.y + tools.height) <= F64(height)
    expect player.color(20) == colors.lane
  }
}

test "random play never breaks the page" {
  set_time_limit(3m)
  player = Player()
  player.tab.run_random_steps(40)
  expect player.tab.is_visible(css("#land"))
}

test "a paddy is drawn dry until water reaches it, and has ducks once it's enclosed" {
  set_time_limit(2m)
  player = Player()
  player.tab.click("Paddy")
  player.click(21)
  expect player.color(21, x: 0.16, y: 0.16) == colors.dry_paddy
  expect player.color(1, x: -0.78, y: 0.16) == colors.flooded_paddy
  player.click(4)
  expect not has_ducks(player, 4)
  player.tab.click("Hedge")
  for plot in [14, 15, 16] { player.click(plot) }
  expect has_ducks(player, 4)
}

// The ducks swim in a circle, so this looks along it for their white feathers.
fn has_ducks(player: Player, plot: Plot) -> Bool {
  player.hover(6)
  wait(200ms)
  for angle in 0..21 {
    way = Point.polar(0.5, 0.3 * F64(angle))
    back = player.shifted(player.seen(plot, x: way.x, y: way.y), up: 2.0)
    if colors.is_bright(player.life_color(back)) { return true }
  }

  false
}

test "a disk that opens 300 pixels wide is drawn true" {
  player = Player(width: 336, height: 700)
  expect player.tab.bounding_box(css("#land")).width == 300.0
  expect player.color(20) == colors.lane and player.color(3) == colors.water
}

test "both canvases match the disk pixel for pixel, on any screen and after it's turned" {
  set_time_limit(2m)
  (width, height, ratio) = each((336, 700, 1.0), (236, 700, 1.5), (390, 844, 3.0), (1280, 800, 1.0))
  player = Player(width: width, height: height, pixel_ratio: ratio)
  for _ in 0..2 {
    pixels = (player.tab.bounding_box(css("#land")).width * ratio).to_fixed(0)
    for canvas in [css("#landscape"), css("#life")] {
      // These are a canvas's sizes until it's given others.
      expect (player.tab.attribute(canvas, "width") else "300") == pixels
      expect (player.tab.attribute(canvas, "height") else "150") == pixels
    }

    player.tab.resize(height, width, pixel_ratio: ratio)
    wait(400ms)
  }
}
