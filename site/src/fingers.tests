import test_tabs { css, wait }
import ./player { Player }
import ./rules/land { Plot }
import ./rules/layout { Layout }

with test_tabs

// A finger lands on the plot and slides right. After `gap` another lands, and both slide up.
fn look_around(player: Player, plot: Plot, gap: Duration) {
  (x, y) = player.pixel(player.seen(plot))
  player.tab.finger_down(css("#land"), x, y)
  player.tab.finger_move(css("#land"), x + 15.0, y)
  wait(gap)
  player.tab.finger_down(css("#land"), x + 115.0, y, finger: 2)
  player.tab.finger_move(css("#land"), x + 15.0, y - 100.0)
  player.tab.finger_move(css("#land"), x + 115.0, y - 100.0, finger: 2)
  player.tab.finger_up()
  player.tab.finger_up(finger: 2)
}

// The finger is left down on the last plot.
fn slide(player: Player, plots: [Plot]) {
  for at, plot in plots {
    (x, y) = player.pixel(player.seen(plot))
    if at == 0 {
      player.tab.finger_down(css("#land"), x, y)
    } else {
      player.tab.finger_move(css("#land"), x, y)
    }
  }
}

test "two fingers clear nothing, though the first slid before the second landed" {
  player = Player()
  player.tab.click("Clear")
  player.tab.hover(css("h1"))
  expect player.text("#place") == "Ring 2"
  look_around(player, 1, 200ms)
  expect player.changes(Layout.starter()) == [] and player.text("#rice, #rate") == "30 | +34"
  expect player.tab.is_disabled("Undo") and player.text("#place") == "Ring 0"
}

test "two fingers lay nothing, and leave Redo as it was" {
  player = Player()
  player.tab.click("Hedge")
  player.click(14)
  player.tab.click("Undo")
  player.tab.click("Lane")
  look_around(player, 4, 200ms)
  expect player.pieces([4]) == [:meadow] and player.text("#rice") == "30"
  player.tab.click("Redo")
  expect player.pieces([4, 14]) == [:meadow, :hedge] and player.text("#rice") == "28"
}

test "a second finger that comes late leaves the stroke, as one step of Undo" {
  player = Player()
  player.tab.click("Lane")
  slide(player, [15, 4, 16])
  wait(1s)
  (x, y) = player.pixel(player.seen(16))
  player.tab.finger_down(css("#land"), x + 100.0, y - 50.0, finger: 2)
  player.tab.finger_move(css("#land"), x, y - 100.0)
  player.tab.finger_move(css("#land"), x + 100.0, y - 150.0, finger: 2)
  player.tab.finger_up()
  player.tab.finger_up(finger: 2)
  expect player.changes(Layout.starter()) == [4, 15, 16] and player.text("#rice") == "27"
  expect player.text("#place") != "Ring 2"
  player.tab.click("Undo")
  expect player.changes(Layout.starter()) == [] and player.tab.is_disabled("Undo")
}

test "one finger lays as it goes, and the next touch leaves that, however quick they are" {
  player = Player()
  player.tab.click("Lane")
  slide(player, [15, 4, 16])
  expect player.pieces([15, 4, 16]) == [:lane, :lane, :lane]
  player.tab.finger_up()
  slide(player, [21])
  player.tab.finger_up()
  expect player.changes(Layout.starter()) == [4, 15, 16, 21] and player.text("#rice") == "26"
}
