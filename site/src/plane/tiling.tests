fn walk(route: [Side]) -> Stance {
  var stance = Stance.origin()
  for side in route { stance = stance.across(side) }
  stance
}

test "four left turns don't come home, as they would on flat land, but five do" {
  expect walk([:left, :left, :left, :left]).tile != Stance.origin().tile
  expect walk([:left, :left, :left, :left, :left]) == Stance.origin()
}

test "ahead and then left isn't left and then ahead" {
  expect walk([:ahead, :left]).tile != walk([:left, :right]).tile
  expect walk([:ahead, :left]).tile == walk([:left, :right, :right]).tile
}

test "a walk round two corners closes after eight steps" {
  expect walk([:ahead, :left, :left, :left, :ahead, :left, :left, :left]).tile
    == Stance.origin().tile
}

test "every tile has four different neighbors" (route: [Side; 20]) {
  stance = walk(route)
  expect Set.of(Side.all.map(side => stance.across(side).tile)).size == 4
}
