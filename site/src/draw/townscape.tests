import test_tabs { wait }
import ../colors
import ../plane/lens { Lens }
import ../player { Player }
import ../rules/samples { game_on, two_markets, with_town }

with test_tabs

test "a town is drawn beyond its gate, and its lantern shines just while it's lit" {
  set_time_limit(2m)
  var player = Player()
  player.tab.click("Glide to Bamboo")
  player.arrive(381)
  square = player.camera.motion.after(sight.square_of(:bamboo).frame)
  width = Lens { radius: player.radius() }.tile_width(square.center())
  lantern = player.shifted(square.center(), up: 0.26 * width)
  for sacks in [299, 300, 299] {
    player.save(with_town(with_town(game_on(two_markets(), 30), :alder, 300), :bamboo, sacks))
    wait(200ms)
    expect player.landscape_color(lantern) == colors.dark_lantern
    expect colors.is_bright(player.life_color(lantern)) == (sacks == 300)
  }

  // This is the edge of the tag with its name.
  expect player.life_color(player.shifted(square.center(), up: 0.42 * width + 20.0)) == colors.plum
}
