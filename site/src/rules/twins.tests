import ./carriers { Traffic }
import ./layout { Layout }

fn gaps(layout: Layout) -> List<List<Size>> {
  find(Survey(layout)).map(twins => twins.rungs.map(rung => rung.gap))
}

test "the starting lanes drift two steps apart for each step along" {
  expect gaps(Layout.starter()) == [[1, 2, 4, 6]]
}

test "the gap between two carriers changes halfway through each step, out and back" {
  survey = Survey(Layout.starter())
  lanes = find(survey)[0]
  var traffic = Traffic(), shown = List<Size?>()
  for _ in 0..4 {
    _ = traffic.advance(survey)
    (left, right) = (traffic.carriers[10], traffic.carriers[6])
    shown += [lanes.gap_between(left, right, 0.4), lanes.gap_between(left, right, 0.6)]
  }

  expect shown == [1, 2, 2, 4, 4, 6, 6, 4]
}

test "the pair that drifts farthest comes first" {
  var layout = Layout.starter()
  layout.put_all(:paddy, [4, 15, 16])
  layout.put_all(:hamlet, [7, 15])
  layout.put_all(:granary, [22, 41])
  expect gaps(layout) == [[1, 2, 4, 6], [1, 2]]
}

test "lanes are twins only as far as both run straight" {
  var layout = Layout.starter()
  layout.put(land.follow([:ahead, :left, :ahead, :right]), :granary)
  expect gaps(layout) == [[1, 2]]
}

test "lanes that set out in different directions aren't twins" {
  (first, second) = each((21, 30), (1, 29))
  var layout = Layout.starter()
  layout.put_all(:granary, [first, second])
  expect Survey(layout).load_of(10) > 0 and gaps(layout).is_empty()
}

test "a lane that nobody walks has no twin" {
  var layout = Layout.starter()
  layout.put_all(:meadow, [2, 5, 8])
  expect gaps(layout).is_empty()
}
