import random
import test_tabs { css }
import ./plane/disk { Point }
import ./plane/sight
import ./player { Player, all_hedges }
import ./rules/land { Plot }
import ./rules/layout { Layout, is_spring }

with test_tabs

test "a stroke lays what it can afford, and says that the rice ran out" {
  player = Player()
  player.tab.click("Granary")
  player.click(21)
  player.tab.click("Paddy")
  player.drag([7, 15, 4])
  expect player.pieces([7, 15, 4]) == [:paddy, :meadow, :meadow]
  expect player.tab.is_visible("That takes 3 sacks of rice, and you have 2.")
  expect player.tab.count(css(".toast")) == 1
}

test "a drag lays an unbroken lane round what's in the way, and is undone in one step" {
  set_time_limit(2m)
  player = Player()
  player.tab.press("4")
  player.drag([21, 6, 10, 30])
  expect player.pieces([21, 6, 10, 30]) == [:lane, :hamlet, :hamlet, :lane]
  player.drag([15, 16])
  expect player.pieces([15, 4, 16]) == [:lane, :lane, :lane] and player.text("#rice") == "25"
  player.tab.click("Undo")
  expect player.pieces([21, 15, 4, 16]) == [:lane, :meadow, :meadow, :meadow]
  player.tab.press("ctrl+z")
  expect player.layout() == Layout.starter() and player.tab.is_disabled("Undo")
  player.tab.click("Redo")
  expect player.pieces([21, 30, 4]) == [:lane, :lane, :meadow] and player.text("#rice") == "28"
}

test "a stroke that's flung to the rim stops where the plots get too small" {
  player = Player()
  player.tab.click("Lane")
  player.drag([4, 38])
  expect player.pieces([4, 14, 38]) == [:lane, :lane, :meadow]
}

test "a quick sweep with Clear takes the lane that it ends on, and not the one beside it" {
  player = Player()
  player.tab.click("Clear")
  player.drag([179, 74])
  expect player.changed_plots() == [74]
}

test "a stroke works on the plots that the pointer crosses, however fast it goes" {
  set_time_limit(3m)
  player = Player()
  player.load(all_hedges())
  player.tab.click("Clear")
  var luck = random.new(1)
  for _ in 0..12 {
    from = Point.polar(0.6 + 0.35 * luck.float(), 6.3 * luck.float())
    to = Point.polar(0.6 + 0.35 * luck.float(), 6.3 * luck.float())
    if sight.plot_at(player.camera, from) is none { continue }
    player.point(from)
    player.tab.pointer_down()
    player.point(to)
    player.tab.pointer_up()
    cleared = player.changes(all_hedges())

    // Three tracks side by side allow for a pixel's doubt at a side or a corner.
    aside = Point { x: from.y - to.y, y: to.x - from.x }.limited_to(0.005)
    tracks = [Point {}, aside, -aside].map(shift => plots_crossed(player, from + shift, to + shift))
    expect cleared.filter(plot => not tracks.any(track => track.has(plot))) == []
    expect tracks[0].filter(plot => tracks.all(it => it.has(plot)) and not cleared.has(plot)) == []
    player.tab.click("Undo")
  }
}

fn plots_crossed(player: Player, from: Point, to: Point) -> List<Plot> {
  spots = List.filled_by(2001, at => from + (to - from) * (F64(at) / 2000.0))
  found = Set.of(spots.filter_map(seen => sight.plot_at(player.camera, seen)))
  land.plots.filter(plot => found.has(plot) and not is_spring(plot))
}
