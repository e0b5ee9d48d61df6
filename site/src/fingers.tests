import random
import test_tabs { css, wait }
import ./plane/disk { Point }
import ./player { Player }
import ./rules/land { Plot }
import ./rules/layout { Layout }

with test_tabs

// A finger lands on the plot and moves right. After `gap` another lands, and both move up.
fn look_around(player: Player, plot: Plot, gap: Duration) {
  start = player.seen(plot)
  player.put_finger(start)
  player.move_finger(player.shifted(start, right: 15.0))
  wait(gap)
  player.put_finger(player.shifted(start, right: 115.0), finger: 2)
  player.move_finger(player.shifted(start, right: 15.0, up: 100.0))
  player.move_finger(player.shifted(start, right: 115.0, up: 100.0), finger: 2)
  player.tab.finger_up()
  player.tab.finger_up(finger: 2)
}

test "two fingers clear nothing, though the first slid before the second landed" {
  player = Player()
  player.tab.click("Clear")
  player.tab.hover(css("h1"))
  expect player.text("#place") == "Ring 2"
  look_around(player, 1, 200ms)
  expect player.changed_plots() == [] and player.text("#rice, #rate") == "30 | +34"
  expect player.tab.is_disabled("Undo") and player.text("#place") == "Ring 1"
}

test "two fingers lay nothing, and leave Redo as it was" {
  player = Player()
  player.tab.click("Hedge")
  player.click(14)
  player.tab.click("Undo")
  player.tab.click("Lane")
  look_around(player, 4, 200ms)
  expect player.pieces([4]) == [:meadow] and player.text("#rice") == "30"
  player.tab.click("Redo")
  expect player.pieces([4, 14]) == [:meadow, :hedge] and player.text("#rice") == "28"
}

test "a second finger that comes late leaves the stroke, as one step of Undo" {
  player = Player()
  player.tab.click("Lane")
  player.drag_finger([15, 4, 16])
  wait(1s)
  end = player.seen(16)
  player.put_finger(player.shifted(end, right: 100.0, up: 50.0), finger: 2)
  player.move_finger(player.shifted(end, up: 100.0))
  player.move_finger(player.shifted(end, right: 100.0, up: 150.0), finger: 2)
  player.tab.finger_up()
  player.tab.finger_up(finger: 2)
  expect player.changed_plots() == [4, 15, 16] and player.text("#rice") == "27"
  expect player.text("#place") != "Ring 2"
  player.tab.click("Undo")
  expect player.changed_plots() == [] and player.tab.is_disabled("Undo")
}

test "one finger lays as it goes, and the next touch leaves that, however quick they are" {
  player = Player()
  player.tab.click("Lane")
  player.drag_finger([15, 4, 16])
  expect player.pieces([15, 4, 16]) == [:lane, :lane, :lane]
  player.tab.finger_up()
  player.drag_finger([21])
  player.tab.finger_up()
  expect player.changed_plots() == [4, 15, 16, 21] and player.text("#rice") == "26"
}

test "a mouse that passes over the disk leaves a finger's stroke and its tap alone" {
  player = Player()
  player.tab.click("Lane")
  player.drag_finger([15, 4])
  pass_mouse_over(player)
  player.move_finger(player.seen(16))
  player.tab.finger_up()
  player.drag_finger([21])
  pass_mouse_over(player)
  player.tab.finger_up()
  expect player.changed_plots() == [4, 15, 16, 21]
}

fn pass_mouse_over(player: Player) {
  player.hover(7)
  player.tab.hover(css("h1"))
}

type Landing = both_on_land | first_beside_it | second_beside_it

test "whatever two fingers do that land within half a second, the game and its history stay" {
  set_time_limit(3m)
  landing = each(Landing.all)
  player = Player()
  var luck = random.new(Int(landing)), start = Layout.starter()
  start.put_all(
    :hedge,
    land.plots.filter(plot => land.ring(plot) == 3 and plot % 2 == 1 and start.at(plot) == :meadow),
  )
  player.load(start)
  player.tab.click("Canal")
  for plot in [4, 14] { player.click(plot) }
  player.tab.click("Undo")
  saved = player.saved_text()
  for key in ["2", "3", "4", "5", "6", "7", "8", "8"] {
    player.tab.press(key)
    spots = List.filled_by(4, _ => Point.polar(0.7 * luck.float(), 6.3 * luck.float()))
    if landing == :first_beside_it {
      player.put_finger_beside_disk()
    } else {
      player.put_finger(spots[0])
      player.move_finger(spots[1])
    }

    wait(Duration.from_ms(luck.below(500)))
    if landing == :second_beside_it {
      player.put_finger_beside_disk(finger: 2)
    } else {
      player.put_finger(spots[2], finger: 2)
    }

    // One finger may leave at once, and the other goes on for a while.
    stays = if landing == :second_beside_it { 1 } else { 2 }
    leaves_early = luck.below(2) == 0
    if leaves_early { player.tab.finger_up(finger: 3 - stays) }
    wait(600ms)
    player.move_finger(spots[3], finger: stays)
    player.tab.finger_up(finger: stays)
    if not leaves_early { player.tab.finger_up(finger: 3 - stays) }
    expect player.changes(start) == [4] and player.saved_text() == saved
    player.tab.press("h")
    wait(600ms)
  }

  player.tab.click("Redo")
  expect player.changes(start) == [4, 14] and player.tab.is_disabled("Redo")
  for _ in 0..2 { player.tab.click("Undo") }
  expect player.changes(start) == [] and player.tab.is_disabled("Undo")
}

test "the second finger has just half a second, counted from the first one's landing" {
  (gap, cleared) = each((490ms, 0), (510ms, 1))
  player = Player()
  player.tab.click("Clear")
  player.put_finger(player.seen(1))
  wait(300ms)
  player.move_finger(player.seen(1, x: 0.5))
  wait(gap - 300ms)
  player.put_finger(Point {}, finger: 2)
  expect player.changed_plots().size == cleared
}

test "keys that are pressed between the two fingers don't save the stroke" {
  set_time_limit(2m)
  key = each("7", "enter", "ctrl+z", "up")
  player = Player()
  player.tab.click("Lane")
  player.click(21)
  player.drag_finger([15, 4])
  player.tab.press(key)
  player.put_finger(Point {}, finger: 2)
  expect player.changed_plots() == [21] and player.tab.is_disabled("Redo")
  player.tab.press("ctrl+z")
  expect player.changed_plots() == []
}

// The carriers are on the road at the third beat, and deliver at the fourth.
test "the carriers lose nothing to two fingers, though a beat comes between them" {
  set_time_limit(2m)
  start = each(2900ms, 3900ms)
  player = Player()
  player.tab.click("Clear")
  player.tab.press("p")
  wait(start)
  player.drag_finger([20, 6, 10, 29])
  wait(450ms)
  player.put_finger(Point {}, finger: 2)
  wait(4050ms - start)
  expect player.changed_plots() == [] and player.text("#rice") == "34"
}

test "two fingers in one tab leave another's Undo as it was" {
  set_time_limit(2m)
  (first, second) = (Player(), Player())
  first.tab.click("Hedge")
  first.click(21)
  second.tab.click("Clear")
  look_around(second, 1, 200ms)
  expect second.changed_plots() == [21] and second.tab.is_disabled("Undo")
  first.tab.click("Undo")
  expect first.changed_plots() == []
}

test "what another tab builds between the two fingers stays, and only that" {
  is_heard = each(true, false)
  player = Player()
  player.tab.click("Lane")
  player.drag_finger([15, 4])
  player.build_in_another_tab(21, :granary, is_heard: is_heard)
  player.put_finger(Point {}, finger: 2)
  expect player.changed_plots() == [21] and player.tab.is_disabled("Undo")
}

test "two fingers bring nothing back from a game that another tab has ended" {
  player = Player()
  player.tab.click("Hedge")
  player.click(4)
  player.tab.click("Clear")
  player.drag_finger([4, 14])
  player.sleep_through_start_over()
  player.put_finger(Point {}, finger: 2)
  expect player.changed_plots() == [] and player.tab.is_disabled("Undo")
}

test "if another tab spends a stroke's refund between the two fingers, the stroke is left to Undo" {
  player = Player()
  player.tab.click("Clear")
  player.drag_finger([52, 126])
  player.buy_in_another_tab(:hazel)
  reign = player.saved()
  player.put_finger(Point {}, finger: 2)
  expect player.saved() == reign and player.tab.is_visible("Not enough rice")
  player.earn_in_another_tab(20)
  player.tab.press("ctrl+z")
  expect player.changed_plots() == [] and player.text("#rice") == "0"
}

test "two fingers move the view and lay nothing" {
  player = Player()
  player.tab.click("Clear")
  (first, second) = (Point { x: -0.15 }, Point { x: 0.15 })
  player.put_finger(first)
  player.put_finger(second, finger: 2)
  player.move_finger(player.shifted(first, up: 170.0))
  player.move_finger(player.shifted(second, up: 170.0), finger: 2)
  player.tab.finger_up()
  player.tab.finger_up(finger: 2)
  expect player.layout() == Layout.starter() and player.text("#place") == "Ring 0"
}
