test "building spends rice, and clearing gives it all back" {
  var estate = Estate(Layout.empty())
  expect estate.lay(1, :granary) is none and estate.rice() == 5
  expect estate.lay(2, :hamlet) == :too_poor(12)
  estate.clear(1)
  estate.clear(1)
  expect estate == Estate(Layout.empty())
}

test "the last sack can be spent" {
  var estate = Estate(Layout.empty())
  for plot in 1..=10 { expect estate.lay(plot, :paddy) is none }
  expect estate.rice() == 0 and estate.lay(11, :lane) == :too_poor(1)
}

test "a lane and a canal make a bridge, at the same price in either order" {
  var estate = Estate(Layout.empty())
  expect estate.lay(1, :lane) is none and estate.lay(1, :canal) is none
  expect estate.lay(2, :canal) is none and estate.lay(2, :lane) is none
  expect estate.layout.pieces[1..3] == [:bridge, :bridge] and estate.rice() == 24
  expect estate.lay(1, :paddy) == :occupied(:bridge)
}

test "nothing can be built on a spring" (piece: Piece) {
  var estate = Estate(Layout.empty())
  expect estate.lay(land.shrine, piece) == :spring
}

test "a saved estate reads back, unless it's in debt, the wrong size or built on a spring" {
  estate = Estate(Layout.starter())
  saved = json.encode(estate)
  expect json.try_decode<Estate>(saved) == estate
  expect json.try_decode<Estate>(saved.replace("\"earned\":124", "\"earned\":93")) is none
  expect json.try_decode<Estate>(saved.replace("\"hamlet\",", "")) is none
  expect json.try_decode<Estate>(saved.replace("[\"meadow\"", "[\"lane\"")) is none
}

// The claims take their prices from the table. A saved game's rice is worked out from them too, so
// a dearer piece would put old saves in debt, and they could no longer be read.
test "the prices are the ones that saved games paid" {
  expect Piece.all.map(piece => "{piece.name} {piece.cost}").join(", ")
    == "meadow 0, paddy 3, canal 2, lane 1, bridge 3, hamlet 12, granary 25, hedge 2"
}

test "a bridge can be finished with the last sack, and the rest of its price is what's asked" {
  var estate = Estate(Layout.empty())
  for plot in 1..=9 { expect estate.lay(plot, :paddy) is none }
  expect estate.lay(10, :lane) is none and estate.lay(11, :lane) is none
  expect estate.lay(10, :canal) == :too_poor(2)
  estate.earn(1)
  expect estate.lay(10, :canal) is none and estate.rice() == 0
  estate.clear(10)
  expect estate.rice() == 3
}
