import test_tabs
import ./player { Player }

with test_tabs

// A tab that's frozen, or in the back/forward cache, doesn't hear of another's saves.
fn build_unheard(player: Player, plot: Plot) {
  var built = player.layout()
  built.put(plot, :granary)
  player.load(built, is_heard: false)
}

test "Undo in a tab that slept doesn't erase what another built meanwhile" {
  player = Player()
  player.tab.click("Hedge")
  player.click(4)
  player.tab.hide()
  build_unheard(player, 21)
  player.tab.show()
  player.tab.press("ctrl+z")
  expect player.pieces([4, 21]) == [:hedge, :granary]
}
