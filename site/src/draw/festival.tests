import test_tabs { wait }
import ../colors
import ../player { Player }
import ../rules/samples { all_fed, paved }

with test_tabs

fn is_dusk(player: Player) -> Bool {
  wait(200ms)
  colors.opacity(player.life_color(player.seen(0))) > 100
}

test "the festival is drawn just while it lasts, and play goes on" {
  set_time_limit(2m)
  player = Player()
  var layout = paved(from_ring: 4)
  layout.put(1, :paddy)
  layout.put(20, :hamlet)
  player.save(all_fed(layout))
  player.tab.press("p")
  wait(4500ms)
  expect is_dusk(player) and player.text("#rice") == "101"
  player.tab.click("Clear")
  player.click(126)
  expect not is_dusk(player)
  player.tab.click("Undo")
  expect is_dusk(player)
}
