import test_tabs { TestColor, css, wait }
import ../plane/disk
import ../player { Player }

with test_tabs

test "the chart gives the gap at each step, and follows the lanes as they change" {
  player = Player()
  expect player.text(".gap") == "1 | 2 | 4 | 6"
  expect player.text("#drift")
    == "After 3 steps straight ahead, two carriers are 6 steps apart. On flat land they'd still be 1."
  player.tab.click("Granary")
  player.click(54)
  expect player.text(".gap") == "1 | 2"
  player.tab.click("Clear")
  player.click(29)
  expect player.text("#drift").starts_with("None just now.")
}

test "the thread's label is midway between the two carriers" {
  player = Player()
  (x, y) = player.pixel(disk.between(player.seen(20), player.seen(29), 0.5))
  player.hover(0)
  player.tab.set_frame_rate(20)
  player.tab.press("p")
  wait(2100ms)
  expect player.tab.color_at(css("#life"), x - 43.0, y)
    == TestColor { r: 200, g: 69, b: 47, a: 255 }
}
