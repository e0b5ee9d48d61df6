test "a new game's land earns no decree's reward" {
  decree = each(Decree.all)
  before = Reign { ..Reign(), fulfilled: Int(decree) }
  var reign = copy before
  reign.take_reward(decree, Cord(1, 2))
  expect reign == before
}

test "a reward is paid only while its decree is met, and only once" {
  var reign = Reign()
  for plot in [4, 7, 9, 15] { expect reign.estate.lay(plot, :paddy) is none }
  reign.estate.clear(15)
  reign.take_reward(:paddies, none)
  expect reign.estate.rice() == 21 and reign.decree() == :paddies
  expect reign.estate.lay(15, :paddy) is none
  for _ in 0..2 { reign.take_reward(:paddies, none) }
  expect reign.estate.rice() == 33 and reign.decree() == :canal
}

test "a later decree isn't paid early, even if it's met" {
  var reign = Reign()
  reign.take_reward(:shortcut, Cord(126, 176))
  expect reign == Reign()
}
