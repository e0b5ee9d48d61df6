import ./layout { Layout }

fn told(layout: Layout, plot: Plot) -> Text {
  survey = Survey(layout)
  "{title(survey, plot)}: {sentences(survey, plot).join(" ")}"
}

test "each starting piece is described" {
  layout = Layout.starter()
  expect told(layout, 0) == "The shrine: It waters the paddies and canals beside it."
  expect told(layout, 5) == "Paddy: It gives 1 sack a trip."
  expect told(layout, 11) == "Canal: Its water has run 2 steps from a spring."
  expect told(layout, 52) == "Lane: The nearest granary is 1 step away."
  expect told(layout, 126) == "Granary: It's the nearest granary for 1 carrier."
}

test "what isn't working says why" {
  var layout = Layout.empty()
  layout.put_all(:paddy, [1, 17])
  layout.put(8, :bridge)
  expect told(layout, 1) == "Paddy: It's flooded, but no hamlet is within three steps."
  expect told(layout, 17) == "Paddy: It's dry. Water soaks only two paddies deep."
  expect told(layout, 8)
    == "Bridge: It's dry. Join it to a spring. No lane leads from here to a granary."
}

test "a hamlet with too much to carry says so" {
  var layout = Layout.empty()
  layout.put_all(:paddy, [2, 3, 4, 8, 9, 11, 12, 14])
  layout.put(1, :hamlet)
  layout.put(5, :granary)
  expect told(layout, 1)
    == "Hamlet: It works 8 paddies, and this carrier takes 6 sacks. "
      + "Another hamlet could carry 2 sacks more. The nearest granary is 1 step away."
}

test "an enclosure is compared with one on flat land" {
  var layout = Layout.empty()
  layout.put_all(:paddy, [1, 6])
  layout.put(2, :hamlet)
  layout.put_all(:hedge, [5, 7, 10, 20, 21])
  expect told(layout, 6)
    == "Duck paddy: It gives 2 sacks a trip. "
      + "A wall of 6 encloses 2 plots here. On flat land it could hold 2."
}
