import test_tabs { css, wait }
import ../colors
import ../plane/disk
import ../player { Player }
import ../rules/reign { Reign }

with test_tabs

test "the chart gives the gap at each step, and follows the lanes as they change" {
  player = Player()
  expect player.text(".gap") == "1 | 2 | 4 | 6"
  expect player.text("#drift")
    == "After 3 steps straight ahead, two carriers are 6 steps apart. On flat land they'd still be 1."
  player.tab.click("Granary")
  player.click(54)
  expect player.text(".gap") == "1 | 2"
  player.tab.click("Clear")
  player.click(29)
  expect player.text("#drift").starts_with("None just now.")
}

test "the thread's label is midway between the two carriers" {
  player = Player()
  midway = disk.between(player.seen(20), player.seen(29), 0.5)
  player.hover(0)
  player.tab.set_frame_rate(20)
  player.tab.press("p")
  wait(2100ms)
  expect player.life_color(player.shifted(midway, right: -43.0)) == colors.vermilion
}

test "all of Twin lanes is in sight at 1280 by 800, until the sixth decree has been paid" {
  set_time_limit(2m)
  player = Player()
  for fulfilled in 0..6 {
    player.save(Reign { ..Reign(), fulfilled })

    // A hamlet has a long report, which may push the panels down.
    for plot in [4, 10] {
      player.hover(plot)
      panel = player.tab.bounding_box(css("[aria-labelledby=drift-title]"))
      column = player.tab.bounding_box(css("aside"))
      expect panel.y >= column.y and panel.y + panel.height <= min(column.y + column.height, 800.0)
    }

    expect player.text("#drift-title, #towns-title") == "Twin lanes | Towns"
  }
}

test "from the seventh decree on, Towns is above Twin lanes" {
  player = Player()
  for fulfilled in [6, 9] {
    player.save(Reign { ..Reign(), fulfilled })
    expect player.text("#drift-title, #towns-title") == "Towns | Twin lanes"
  }
}
