import test_tabs { css, wait }
import ../colors
import ../plane/disk { Point }
import ../player { Player }

with test_tabs

test "far from home, a sign on the rim points to the shrine" {
  player = Player()
  for _ in 0..4 { player.tab.scroll_by(css("#land"), 0.0, -170.0) }
  wait(200ms)
  expect player.life_color(Point { y: -0.96 }) == colors.vermilion
}
