import test_tabs { css, wait }
import ./colors
import ./player { Player }

with test_tabs

test "the page fits each size of screen, with the disk and the tools in sight" {
  set_time_limit(2m)
  player = Player()
  for (width, height) in [(360, 740), (820, 1180), (844, 390), (1024, 700)] {
    player.tab.resize(width, height)
    expect not player.tab.overflows_horizontally(css("html"))
    (disk, tools) =
      (player.tab.bounding_box(css("#land")), player.tab.bounding_box(css(".tool-list")))
    expect disk.width >= 300.0 and not disk.overlaps(tools)
    expect max(disk.y + disk.height, tools.y + tools.height) <= F64(height)
    expect player.color(20) == colors.lane
  }
}

test "random play never breaks the page" {
  set_time_limit(3m)
  player = Player()
  player.tab.run_random_steps(40)
  expect player.tab.is_visible(css("#land"))
}

test "the example in README.md runs as shown, whether or not each glide is waited for" {
  set_time_limit(2m)
  pause = each(250ms, 2s)
  player = Player()
  expect player.text("#rice, #decree, #progress") == "30 | Sow the land | 4 of 8 paddies"
  for key in ["h", "2", "down", "enter"] {
    player.tab.press(key)
    wait(pause)
  }

  expect player.text("#rice, #progress") == "27 | 5 of 8 paddies"
  for key in ["right", "enter", "up", "enter", "right", "enter"] {
    player.tab.press(key)
    wait(pause)
  }

  expect player.text("#rice") == "18"
  player.tab.click("Take 15 sacks")
  expect player.text("#rice, #decree") == "33 | Lead the water out"
}
