import test_tabs { css, wait }
import ./player { Player, offer }
import ./rules/land { Plot }
import ./rules/layout { Layout }
import ./rules/samples { game_on, long_lanes }

with test_tabs

test "a charter leaves Undo on offer, until the store can pay for it" {
  set_time_limit(2m)
  player = Player()
  player.tab.click("Clear")
  player.click(126)
  player.tab.click(offer(:hazel))
  player.tab.click("Undo")
  expect player.tab.is_visible("Not enough rice") and player.tab.is_enabled("Undo")
  expect player.pieces([126]) == [:meadow] and player.text("#rice") == "5"
  player.tab.click("Resume")
  wait(42s)
  expect player.text("#rice") == "25"
  player.tab.click("Undo")
  expect player.pieces([126]) == [:granary]
  expect player.text("#rice, #town-hazel .sacks") == "0 | 0 of 300"
}

test "a charter leaves Redo on offer, and the keys still work" {
  player = Player()
  player.save(game_on(Layout.starter(), 52))
  player.tab.click("Hedge")
  player.click(4)
  player.tab.click("Undo")
  player.tab.click(offer(:elm))
  player.tab.press("ctrl+shift+z")
  expect player.pieces([4]) == [:hedge] and player.text("#rice, #town-elm .sacks") == "0 | 0 of 300"
}

test "a charter that would leave under 40 sacks is refused, and changes nothing" {
  player = Player()
  player.save(game_on(Layout.empty(), 189))
  player.tab.click(offer(:alder))
  before = player.saved()
  player.tab.click(offer(:bamboo))
  expect player.text("#rice, .sacks") == "139 | 0 of 300" and player.saved() == before
  expect player.tab.is_visible("Keep 40 sacks, in store or built, so that you can go on farming.")
}

test "the last 40 sacks build a farm that earns" {
  player = Player()
  player.save(game_on(Layout.empty(), 190))
  for town in [Town.alder, :bamboo] { player.tab.click(offer(town)) }
  expect player.text("#rice, .sacks") == "40 | 0 of 300 | 0 of 300"
  for (tool, plot) in [("Paddy", Plot(1)), ("Hamlet", 5), ("Granary", 17)] {
    player.tab.click(tool)
    player.click(plot)
  }

  expect player.text("#rice, #rate") == "0 | +20"
}

test "what's built counts toward the 40 sacks" {
  player = Player()
  player.save(game_on(Layout.starter(), 50))
  player.tab.click(offer(:alder))
  expect player.text("#rice, .sacks") == "0 | 0 of 300"
}

test "a charter that the store can't pay for is refused for that, even on bare land" {
  player = Player()
  player.save(game_on(Layout.empty(), 49))
  player.tab.click(offer(:alder))
  expect player.tab.is_visible("That takes 50 sacks of rice, and you have 49.")
}

test "a saved game that's already under 40 sacks still loads" {
  player = Player()
  reign = game_on(Layout.empty(), 2)
  player.save(reign)
  player.tab.reload()
  expect player.text("#rice") == "2" and player.saved() == reign
}

type Press = click | slow_click | tap | enter | space | screen_reader

fn press(player: Player, town: Town, how: Press) {
  match how {
    :click => player.tab.click(offer(town))
    :slow_click => {
      player.tab.point_at(offer(town), 5.0, 5.0)
      player.tab.pointer_down()
      wait(400ms)
      player.tab.pointer_up()
    }
    :tap => player.tab.tap(offer(town))
    :enter => player.tab.press_in(offer(town), "enter")
    :space => player.tab.press_in(offer(town), "space")
    :screen_reader => player.tab.fire_event(offer(town), "click")
  }
}

// Another tab takes the clock and buys Alder's charter, and this one hears of neither.
fn sleep_through_purchase(player: Player) {
  player.save(game_on(long_lanes(), 200))
  player.sleep_through_losing_clock()
  player.buy_in_another_tab(:alder, is_heard: false)
}

test "however it's pressed, a tab that slept buys nothing at a price that it didn't show" {
  set_time_limit(2m)
  how = each(Press.all)
  (a, b) = (Player(), Player())
  sleep_through_purchase(b)
  expect b.tab.texts(offer(:bamboo)) == ["Buy for 50"]
  press(b, :bamboo, how)
  expect b.text("#rice, #town-bamboo .offer") == "150 | Buy for 100"
  expect b.tab.is_visible("The price is now 100 sacks, so nothing was bought.")
  press(b, :bamboo, how)
  for player in [a, b] {
    expect player.text("#rice, .sacks") == "50 | 0 of 300 | 0 of 300"
  }

  b.start_over()
  for player in [a, b] { expect player.tab.texts(css(".offer")) == ["Buy for 50"; 8] }
}

test "a tab that slept doesn't pay again for a charter, and says why" {
  set_time_limit(2m)
  player = Player()
  sleep_through_purchase(player)
  press(player, :alder, each(Press.all))
  expect player.text("#rice, .sacks") == "150 | 0 of 300"
  expect player.tab.is_visible("Alder already has its charter.")
}

test "a tap buys nothing at a new price, even if catching up slides another button under it" {
  set_time_limit(2m)
  player = Player()
  sleep_through_purchase(player)
  player.save(Reign { ..player.saved(), fulfilled: each(5, 9) }, is_heard: false)
  before = player.tab.bounding_box(offer(:elm))
  player.tab.finger_down(offer(:elm), 20.0, each(2.0, 30.0))
  wait(200ms)
  expect player.tab.bounding_box(offer(:elm)) != before
  player.tab.finger_up()
  expect player.text("#rice, .sacks") == "150 | 0 of 300"
}

test "a price that another tab raises during a press isn't paid" {
  (a, b) = (Player(), Player())
  a.save(game_on(long_lanes(), 200))
  b.tab.point_at(offer(:bamboo), 5.0, 5.0)
  b.tab.pointer_down()
  a.tab.double_click(offer(:alder))
  b.tab.pointer_up()
  for player in [a, b] { expect player.text("#rice, .sacks") == "150 | 0 of 300" }
  expect b.tab.is_visible("The price is now 100 sacks, so nothing was bought.")
}

test "a charter isn't bought with a refund that a second finger may take back" {
  player = Player()
  player.tab.click("Clear")
  player.drag_finger([52, 126])
  press(player, :elm, :enter)
  expect player.text("#rice") == "56"
  expect player.tab.is_visible("That takes 50 sacks of rice, and you have 30.")
  player.put_finger(player.seen(52), finger: 2)
  expect player.changed_plots() == [] and player.text("#rice") == "30"
}
