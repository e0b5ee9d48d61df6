import ./layout { Layout }

fn gaps(layout: Layout) -> List<List<Size>> {
  find(Survey(layout)).map(twins => twins.rungs.map(rung => rung.gap))
}

test "the starting lanes drift two steps apart for each step along" {
  expect gaps(Layout.starter()) == [[1, 2, 4, 6]]
  expect find(Survey(Layout.starter()))[0].gap_between(74, 52) == 4
}

test "lanes are twins only as far as both run straight" {
  var layout = Layout.starter()
  layout.put(land.follow([:ahead, :left, :ahead, :right]), :granary)
  expect gaps(layout) == [[1, 2]]
}

test "lanes that set out in different directions aren't twins" {
  (first, second) = each((21, 30), (1, 29))
  var layout = Layout.starter()
  layout.put_all(:granary, [first, second])
  expect Survey(layout).load_of(10) > 0 and gaps(layout).is_empty()
}

test "a lane that nobody walks has no twin" {
  var layout = Layout.starter()
  layout.put_all(:meadow, [2, 5, 8])
  expect gaps(layout).is_empty()
}
