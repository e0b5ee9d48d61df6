import random
import test_tabs { BoundingBox, css, wait }
import ../plane/disk { Point }
import ../player { Player, all_hedges }
import ../rules/towns { Town }

with test_tabs

test "on any screen, a sign stands in its gate's direction, and all eight are in sight" {
  set_time_limit(2m)
  player = Player()
  for (width, height) in [(1280, 800), (844, 390), (390, 800), (320, 568)] {
    player.tab.resize(width, height)
    wait(400ms)
    boxes = player.tab.bounding_boxes(css(".sign"))
    expect boxes.size == 8 and not player.tab.overflows_horizontally(css("html"))
    expect boxes.all(box => box.x >= 0.0 and box.y >= 0.0 and box.x + box.width <= F64(width))

    (disk, sign) =
      (player.tab.bounding_box(css("#land")), player.tab.bounding_box(css(".sign", text: "Alder")))
    (x, y) = player.pixel(player.seen(296) / player.seen(296).length())
    expect (sign.x + sign.width / 2.0 - disk.x - x).hypot(sign.y + sign.height / 2.0 - disk.y - y)
      < 9.0
  }
}

test "a click on a sign glides to its gate, which then needs no sign" {
  var player = Player()
  player.load(all_hedges())
  player.tab.click("Clear")
  player.tab.click(css(".sign", text: "Fern"))
  player.arrive(551)
  expect player.text("#report").ends_with("Fern's market.") and player.changes(all_hedges()) == []
  expect player.tab.texts(css(".sign")).sorted().join(" ")
    == "Alder Bamboo Cedar Dogwood Elm Ginkgo Hazel"
}

fn middle_of(box: BoundingBox) -> Point {
  Point { x: box.x + box.width / 2.0, y: box.y + box.height / 2.0 }
}

// The tap goes to whatever is on top there.
fn tap_middle(player: Player, target: Str) {
  (middle, whole) =
    (middle_of(player.tab.bounding_box(target)), player.tab.bounding_box(css("main")))
  player.tab.finger_down(css("main"), middle.x - whole.x, middle.y - whole.y)
  player.tab.finger_up()
}

test "on a small phone, a sign by the corner buttons takes a tap, and so does Pause" {
  set_time_limit(2m)
  (width, height, town) = each(
    (375, 667, Town.ginkgo),
    (360, 640, Town.ginkgo),
    (568, 320, Town.ginkgo),
    (667, 375, Town.cedar),
  )
  player = Player.unpaused(width: width, height: height, has_touch: true)
  wait(200ms)
  tap_middle(player, css(".sign", text: town.label))
  wait(2s)
  expect player.text("#report").ends_with("{town.label}'s market.")
  tap_middle(player, "Pause")
  expect player.tab.is_visible("Resume")
}

// A sign can stand anywhere round the rim, so this covers every view. It gives the pixels between
// the ring that the signs sweep and the nearest corner button.
fn room_beside_signs(player: Player) -> F64 {
  rim = player.tab.bounding_box(css("#land"))
  reach = (rim.width / 2.0 + 15.0).hypot(sign_width / 2.0)
  buttons = player.tab.bounding_boxes(css(".corner button"))
  gaps = buttons.map(
    box => (middle_of(box) - middle_of(rim)).length() - max(box.width, box.height) / 2.0 - reach
  )
  gaps.min() else panic("there are no buttons")
}

test "on any screen, either way up, no sign can reach a corner button" {
  set_time_limit(3m)
  player = Player.unpaused(has_touch: each(true, false))
  for short in [320, 336, 352, 360, 375, 383, 384, 390, 403, 412, 511, 512, 600] {
    for long in [568, 703, 704, 1056] {
      for (width, height) in [(short, long), (long, short)] {
        player.tab.resize(width, height)
        expect (width, height, room_beside_signs(player) > 0.0) == (width, height, true)
      }
    }
  }
}

test "in any view, each sign and each corner button is on top at its middle" {
  set_time_limit(3m)
  (width, height) = each((320, 568), (568, 320), (375, 667), (667, 375), (844, 390))
  player = Player.unpaused(width: width, height: height, has_touch: true)

  // This puts both Undo and Redo on offer.
  player.tab.press("4")
  for plot in [4, 21] { player.click(plot) }
  player.tab.press("ctrl+z")
  wait(200ms)
  var luck = random.new(width)
  for _ in 0..6 {
    names = player.tab.texts(css(".sign"))
    expect names.size >= 7
    for name in names { point_at_middle(player, css(".sign", text: name)) }
    for label in ["How to play", "Undo", "Redo", "Pause", "Glide to the shrine"] {
      point_at_middle(player, label)
    }

    pull = Point.polar(70.0, 6.3 * luck.float())
    player.tab.scroll_by(css("#land"), pull.x, pull.y)
  }
}

// This fails if anything else is in the way.
fn point_at_middle(player: Player, target: Str) {
  box = player.tab.bounding_box(target)
  player.tab.point_at(target, box.width / 2.0, box.height / 2.0)
}
