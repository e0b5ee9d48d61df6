import ./carriers { Traffic }
import ./land { Plot }

test "a new game's land earns no decree's reward" {
  decree = each(Decree.all)
  before = Reign { ..Reign(), fulfilled: Int(decree) }
  var reign = copy before
  reign.take_reward(decree, Cord(1, 2))
  expect reign == before
}

test "a reward is paid only while its decree is met, and only once" {
  var reign = Reign()
  for plot in [4, 7, 9, 15] { expect reign.estate.lay(plot, :paddy) is none }
  reign.estate.clear(15)
  reign.take_reward(:paddies, none)
  expect reign.estate.rice() == 21 and reign.decree() == :paddies
  expect reign.estate.lay(15, :paddy) is none
  for _ in 0..2 { reign.take_reward(:paddies, none) }
  expect reign.estate.rice() == 33 and reign.decree() == :canal
}

test "a later decree isn't paid early, even if it's met" {
  var reign = Reign()
  reign.take_reward(:shortcut, Cord(126, 176))
  expect reign == Reign()
}

test "charters are sold once each and in any order, at twice the last price" {
  var reign = Reign(), paid = List<Int>()
  reign.estate.earn(12720)
  for town in [Town.fern, :alder, :hazel, :cedar, :ginkgo, :bamboo, :elm, :dogwood] {
    before = reign.estate.rice()
    expect reign.buy_charter(town, reign.ledger.price()) is none
    expect reign.buy_charter(town, reign.ledger.price()) == :already_bought
    paid.push(before - reign.estate.rice())
  }

  expect paid == [50, 100, 200, 400, 800, 1600, 3200, 6400] and reign.estate.rice() == 0
}

test "a charter is refused for want of a sack, or at any price but its own" {
  var reign = Reign()
  reign.estate.earn(19)
  expect reign.buy_charter(:elm, 50) == :too_poor(50)
  reign.estate.earn(100)
  before = copy reign
  expect reign.buy_charter(:elm, each(0, 49, 100)) == :price_changed(50)
  expect reign.buy_charter(:elm, 50, reserved: 100) == :too_poor(50) and reign == before
}

test "every other refusal comes before the one for leaving too little" {
  var reign = Reign { estate: Estate(Layout.empty()) }
  reign.ledger.grant_charter(:alder)
  reign.estate.earn(109)
  expect reign.buy_charter(:alder, 100) == :already_bought
  expect reign.buy_charter(:elm, 50) == :price_changed(100)
  expect reign.buy_charter(:elm, 100, reserved: 40) == :too_poor(100)
  expect reign.buy_charter(:elm, 100) == :leaves_too_little
}

test "whatever is cleared and bought, a farm can be built again, and earns" (earned: u8, kept: u8) {
  var reign = Reign(), traffic = Traffic()
  built = land.plots.filter(plot => reign.estate.layout.at(plot) != :meadow)
  reign.estate.earn(earned)
  for plot in built[Int(kept) % built.size..] { reign.estate.clear(plot) }
  for town in Town.all { _ = reign.buy_charter(town, reign.ledger.price()) }
  for plot in built { reign.estate.clear(plot) }
  for (plot, piece) in [(Plot(1), Piece.paddy), (5, :hamlet), (17, :granary)] {
    expect reign.estate.lay(plot, piece) is none
  }

  (before, survey) = (reign.estate.rice(), Survey(reign.estate.layout))
  for _ in 0..3 { reign.receive(traffic.advance(survey)) }
  expect reign.estate.rice() > before
}

test "a save from before the towns has no charters" {
  saved = "\{\"estate\":{json.encode(Reign().estate)},\"fulfilled\":5,\"era\":2}"
  expect json.try_decode<Reign>(saved) == Reign { ..Reign(), fulfilled: 5, era: 2 }
}

test "a save is refused if a town has over 300 sacks, or has sacks without a charter" {
  var reign = Reign()
  reign.ledger.grant_charter(:elm)
  (saved, elm) = (json.encode(reign), `{"has_charter":true,"sacks":0},`)
  fed = json.decode<Reign>(saved.replace(elm, `{"has_charter":true,"sacks":300},`))
  expect fed.ledger.sacks(:elm) == 300
  bad = each(
    `{"has_charter":true,"sacks":301},`,
    `{"has_charter":true,"sacks":-1},`,
    `{"has_charter":false,"sacks":1},`,
    "",
  )
  expect json.try_decode<Reign>(saved.replace(elm, bad)) is none
}
