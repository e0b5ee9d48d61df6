import random
import test_tabs { css, open_blank_tab, wait }
import ./colors
import ./player { Player }
import ./rules/layout { Layout }

with test_tabs

fn says_waiting(player: Player) -> Bool {
  player.tab.is_visible("Waiting, as the game was last used in another tab.")
}

test "two tabs in sight earn what one would, and the older says that it's waiting" {
  set_time_limit(2m)
  (a, b) = (Player.unpaused(), Player.unpaused())
  wait(30s)
  for player in [a, b] { expect player.text("#rice, #rate") == "46 | +34" }
  expect says_waiting(a) and not says_waiting(b)
}

test "pausing takes the clock and stops all earning, until another tab plays on" {
  set_time_limit(2m)
  (a, b) = (Player.unpaused(), Player.unpaused())
  a.tab.press("p")
  wait(30s)
  for player in [a, b] { expect player.text("#rice") == "30" }
  expect says_waiting(b) and not says_waiting(a)
  b.tab.click("Play here")
  wait(30s)
  for player in [a, b] { expect player.text("#rice") == "46" }
  expect says_waiting(a) and a.tab.is_visible("Resume")
}

test "a reload takes the clock from a tab that has been closed" {
  set_time_limit(2m)
  (a, b) = (Player.unpaused(), Player.unpaused())
  b.tab.close()
  a.tab.reload()
  expect not says_waiting(a)
  wait(30s)
  expect a.text("#rice") == "46"
}

// A new game in one tab delivers four sacks at its fourth second, and at every seventh from then
// on.
fn rice_in_one_tab(ms: Int) -> Int { 30 + 4 * ((ms + 3000) / 7000) }

type Use = click | touch | key | key_in_guide | click_in_guide | bring_into_sight | play_here

fn use(player: Player, how: Use) {
  match how {
    :click => player.tab.click(css("#rice"))
    :touch => player.tab.tap(css("#rate"))
    :key => player.tab.press("x")
    :key_in_guide => player.tab.press("escape")
    :click_in_guide => player.tab.click("Back to the fields")
    :bring_into_sight => {
      player.tab.hide()
      player.tab.show()
    }
    :play_here => if says_waiting(player) { player.tab.click("Play here") }
  }
}

test "however tabs are opened and swapped, rice comes in as it would in one, and never sooner" {
  set_time_limit(3m)
  var luck = random.new(each(1, 2)), players = List<Player>(), ms = 0
  for turn in 0..14 {
    if turn is 0 | 1 | 2 | 7 { players.push(Player.unpaused(width: 400, height: 700)) }
    latest = if turn is 0 | 1 | 2 | 7 { players.size - 1 } else { luck.below(players.size) }
    use(players[latest], [Use.click, :touch, :key, :bring_into_sight, :play_here][luck.below(5)])
    stay = [400, 1000, 2600, 4400][luck.below(4)]
    wait(Duration.from_ms(stay))
    ms += stay

    // Each tab may be partway through a beat, and each swap may cost a frame.
    behind = 1000 * players.size + 200 * (turn + 1)
    for at, player in players {
      rice = player.text("#rice").to_int() else panic("the store is a number")
      expect rice_in_one_tab(ms - behind) <= rice <= rice_in_one_tab(ms)
      expect says_waiting(player) == (at != latest)
    }
  }
}

test "opening a tab after each delivery doesn't skip the walk home" {
  set_time_limit(2m)
  first = Player.unpaused()
  wait(4400ms)
  _ = Player.unpaused()
  wait(6s)
  expect first.text("#rice") == "34"
  wait(1400ms)
  expect first.text("#rice") == "38"
}

test "each kind of use takes the clock, and leaves the saved game alone" {
  set_time_limit(3m)
  (a, b) = (Player(), Player())
  a.tab.click("Hedge")
  a.click(4)
  saved = a.saved_text()
  for how in Use.all {
    if how is :key_in_guide | :click_in_guide { a.tab.press("?") }
    b.tab.press("x")
    expect says_waiting(a) and not says_waiting(b)
    use(a, how)
    expect says_waiting(b) and not says_waiting(a)
    expect a.saved_text() == saved
  }

  // None of these is a use.
  b.hover(4)
  b.tab.scroll_by(css("#land"), 0.0, 50.0)
  b.tab.hide()
  expect not says_waiting(a)
}

test "on any screen the notice keeps off the land, and the press that ends it does its work" {
  set_time_limit(3m)
  (a, b) = (Player(), Player())
  a.tab.click("Hedge")
  for (width, height) in [
    (1280, 800), (1024, 700), (820, 1180), (844, 390), (360, 740), (320, 568),
  ] {
    a.tab.resize(width, height)
    parts = [css("#land"), css(".store"), css(".tool-list")]
    places = parts.map(part => a.tab.bounding_box(part))
    b.tab.press("x")
    expect says_waiting(a) and parts.map(part => a.tab.bounding_box(part)) == places
    for piece in a.tab.bounding_boxes(css(".waiting > *")) {
      expect piece.x >= 0.0 and piece.y >= 0.0 and not places.any(place => piece.overlaps(place))
    }

    a.click(4)
    expect b.pieces([4]) == [:hedge] and b.text("#rice") == "28"
    a.tab.click("Undo")
  }
}

test "the notice and the title never show together" {
  width = each(1280, 390)
  a = Player(width: width)
  expect a.tab.is_visible(css("h1"))
  _ = Player(width: width)
  expect says_waiting(a) and not a.tab.is_visible(css("h1"))
  a.tab.click("Play here")
  expect a.tab.is_visible(css("h1")) and not says_waiting(a)
}

test "a waiting tab's carriers stand still" {
  set_time_limit(2m)
  a = Player.unpaused()
  a.tab.point_at(css("#land"), 350.0, 600.0)
  a.tab.set_frame_rate(30)
  wait(1980ms)
  _ = Player.unpaused()
  a.tab.set_frame_rate(5)
  for _ in 0..3 {
    wait(1200ms)
    expect a.life_color(a.seen(20)) == colors.indigo
  }
}

test "a tab that's opened alone starts its carriers from home" {
  set_time_limit(2m)
  var player = Player.unpaused()
  wait(3500ms)
  if each(true, false) {
    player.tab.reload()
  } else {
    player.tab.close()
    player = Player.unpaused()
  }

  wait(3500ms)
  expect player.text("#rice") == "30" and not says_waiting(player)
  wait(1s)
  expect player.text("#rice") == "34"
}

test "a tab that slept through losing the clock earns nothing more" {
  player = Player.unpaused()
  wait(3500ms)
  player.sleep_through_losing_clock()
  wait(2s)
  expect player.text("#rice") == "30" and says_waiting(player)
}

test "a tab that slept takes over the carriers on the land as it now is" {
  set_time_limit(2m)
  player = Player()
  player.sleep_through_losing_clock()
  player.load(Layout.empty(), is_heard: false)
  player.tab.press("p")
  expect player.text("#rate") == "+0" and not says_waiting(player)
}

test "a tab that's alone plays on, though the storage is full and what's in it is damaged" {
  set_time_limit(2m)
  tab = open_blank_tab()
  tab.store(:local, "paddies-clock", each(`"a tab that crashed"`, "?"))
  tab.store(:local, "paddies-carriers", `{"traffic":{"carriers":5}}`)
  tab.set_storage_full(true)
  tab.visit("/")
  tab.set_frame_rate(5)
  wait(4500ms)
  expect tab.texts(css("#rice")) == ["34"] and not tab.is_visible("Play here")
}
