import ./layout { Piece }

// Lays pieces in a straight line out from the shrine.
fn line_of(pieces: [Piece]) -> (Survey, List<Plot>) {
  line: List<Plot> = [1, 5, 17, 45, 109, 257]
  var layout = Layout.empty()
  for at, piece in pieces { layout.put(line[at], piece) }
  (Survey(layout), line)
}

test "water soaks two paddies deep" {
  (survey, line) = line_of([:paddy, :paddy, :paddy])
  expect line.map(plot => survey.water.floods(plot)) == [true, true, false, false, false, false]
}

test "a canal carries water any distance, and under a bridge" {
  (survey, line) = line_of([:canal, :bridge, :canal, :canal, :canal, :paddy])
  expect line.map(plot => survey.water.floods(plot)) == [false, false, false, false, false, true]
  expect survey.water.run_to(109) == 5
}

test "a canal is dry beyond a gap, and a paddy doesn't fill it" (gap: Piece) {
  if gap.is_channel() { return }
  (survey, _) = line_of([:canal, gap, :canal, :paddy])
  expect survey.water.flows_in(1) and not survey.water.flows_in(17) and not survey.water.floods(45)
}

test "a hamlet works the flooded paddies within three steps" {
  (survey, _) = line_of([:paddy, :paddy, :paddy, :meadow, :hamlet])
  expect survey.villages == [Village { hamlets: [109], paddies: [5], harvest: 1 }]
}

test "a paddy between two villages is worked by just the nearer" {
  var layout = Layout.empty()
  layout.put_all(:paddy, [1, 3])
  layout.put_all(:hamlet, [5, 2])
  expect Survey(layout).villages == [
    Village { hamlets: [2], paddies: [3], harvest: 1 },
    Village { hamlets: [5], paddies: [1], harvest: 1 },
  ]
}

test "the starting hamlets are one village, and share its rice" {
  survey = Survey(Layout.starter())
  expect survey.villages == [Village { hamlets: [6, 10], paddies: [1, 2, 5, 8], harvest: 4 }]
  expect survey.load_of(6) == 2 and survey.load_of(10) == 2 and survey.load_of(1) == 0
  expect survey.roads.way(6) == [6, 20, 52, 126]
  expect survey.roads.way(10) == [10, 29, 74, 176]
}

test "what isn't working is told from what is" {
  (survey, line) = line_of([:paddy, :paddy, :paddy, :canal, :hamlet, :lane])
  expect line.map(plot => survey.trouble_at(plot)) == [:unworked, none, :dry, :dry, :no_road, none]
}

test "ducks double the rice of an enclosed paddy" {
  var layout = Layout.empty()
  layout.put_all(:paddy, [1, 2])
  layout.put(4, :hamlet)
  layout.put_all(:hedge, [5, 6, 7])
  survey = Survey(layout)
  expect survey.duck_paddies == Set.of([Plot(1)]) and survey.load_of(4) == 3
}
