import test_tabs { BoundingBox, css, wait }
import ../plane/disk { Point }
import ../player { Player, all_hedges }
import ../rules/towns { Town }

with test_tabs

test "on any screen, a sign stands in its gate's direction, and all eight are in sight" {
  set_time_limit(2m)
  player = Player()
  for (width, height) in [(1280, 800), (844, 390), (390, 800), (320, 568)] {
    player.tab.resize(width, height)
    wait(400ms)
    boxes = player.tab.bounding_boxes(css(".sign"))
    expect boxes.size == 8 and not player.tab.overflows_horizontally(css("html"))
    expect boxes.all(box => box.x >= 0.0 and box.y >= 0.0 and box.x + box.width <= F64(width))

    (disk, sign) =
      (player.tab.bounding_box(css("#land")), player.tab.bounding_box(css(".sign", text: "Alder")))
    (x, y) = player.pixel(player.seen(296) / player.seen(296).length())
    expect (sign.x + sign.width / 2.0 - disk.x - x).hypot(sign.y + sign.height / 2.0 - disk.y - y)
      < 9.0
  }
}

test "a click on a sign glides to its gate, which then needs no sign" {
  var player = Player()
  player.load(all_hedges())
  player.tab.click("Clear")
  player.tab.click(css(".sign", text: "Fern"))
  player.arrive(551)
  expect player.text("#report").ends_with("Fern's market.") and player.changes(all_hedges()) == []
  expect player.tab.texts(css(".sign")).sorted().join(" ")
    == "Alder Bamboo Cedar Dogwood Elm Ginkgo Hazel"
}

fn middle_of(box: BoundingBox) -> Point {
  Point { x: box.x + box.width / 2.0, y: box.y + box.height / 2.0 }
}

// The tap goes to whatever is on top there.
fn tap_middle(player: Player, target: Str) {
  (middle, whole) =
    (middle_of(player.tab.bounding_box(target)), player.tab.bounding_box(css("main")))
  player.tab.finger_down(css("main"), middle.x - whole.x, middle.y - whole.y)
  player.tab.finger_up()
}

test "on a small phone, a sign by the corner buttons takes a tap, and so does Pause" {
  set_time_limit(2m)
  (width, height, town) = each(
    (375, 667, Town.ginkgo),
    (360, 640, Town.ginkgo),
    (568, 320, Town.ginkgo),
    (667, 375, Town.cedar),
  )
  player = Player.unpaused(width: width, height: height, has_touch: true)
  wait(200ms)
  tap_middle(player, css(".sign", text: town.label))
  wait(2s)
  expect player.text("#report").ends_with("{town.label}'s market.")
  tap_middle(player, "Pause")
  expect player.tab.is_visible("Resume")
}
