test "building spends rice, and clearing gives it all back" {
  var estate = Estate(Layout.empty())
  expect estate.lay(1, :granary) is none and estate.rice() == 5
  expect estate.lay(2, :hamlet) == :too_poor(12)
  estate.clear(1)
  estate.clear(1)
  expect estate == Estate(Layout.empty())
}

test "the last sack can be spent" {
  var estate = Estate(Layout.empty())
  for plot in 1..=10 { expect estate.lay(plot, :paddy) is none }
  expect estate.rice() == 0 and estate.lay(11, :lane) == :too_poor(1)
}

test "a lane and a canal make a bridge, at the same price in either order" {
  var estate = Estate(Layout.empty())
  expect estate.lay(1, :lane) is none and estate.lay(1, :canal) is none
  expect estate.lay(2, :canal) is none and estate.lay(2, :lane) is none
  expect estate.layout.pieces[1..3] == [:bridge, :bridge] and estate.rice() == 24
  expect estate.lay(1, :paddy) == :occupied(:bridge)
}

test "nothing can be built on a spring" (piece: Piece) {
  var estate = Estate(Layout.empty())
  expect estate.lay(land.shrine, piece) == :spring
}

test "a saved estate reads back, unless it's in debt or the wrong size" {
  estate = Estate(Layout.starter())
  saved = json.encode(estate)
  expect json.try_decode<Estate>(saved) == estate
  expect json.try_decode<Estate>(saved.replace("\"earned\":124", "\"earned\":93")) is none
  expect json.try_decode<Estate>(saved.replace("\"hamlet\",", "")) is none
}
