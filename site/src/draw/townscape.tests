import test_tabs { css, wait }
import ../plane/lens { Lens }
import ../player { Player }
import ../rules/samples { game_on, two_markets, with_town }

with test_tabs

test "a town is drawn beyond its gate, and its lantern shines just while it's lit" {
  set_time_limit(2m)
  var player = Player()
  player.tab.click("Glide to Bamboo")
  player.arrive(381)
  square = player.camera.motion.after(sight.square_of(:bamboo).frame)
  (x, y) = player.pixel(square.center())
  width = Lens { radius: player.pixel(Point {}).0 }.tile_width(square.center())
  for sacks in [299, 300, 299] {
    player.save(with_town(with_town(game_on(two_markets(), 30), :alder, 300), :bamboo, sacks))
    wait(200ms)
    expect player.tab.color_at(css("#landscape"), x, y - 0.26 * width).r == 154
    expect (player.tab.color_at(css("#life"), x, y - 0.26 * width).r == 255) == (sacks == 300)
  }

  // This is the edge of the tag with its name.
  expect player.tab.color_at(css("#life"), x, y - 0.42 * width - 20.0).r == 122
}
