import ./layout { Layout }
import ./samples { long_lanes, paved }

fn told(layout: Layout, plot: Plot) -> Text {
  survey = Survey(layout)
  "{title(survey, plot)}: {sentences(survey, Trade(layout), plot).join(" ")}"
}

test "each starting piece is described" {
  layout = Layout.starter()
  expect told(layout, 0) == "The shrine: It waters the paddies and canals beside it."
  expect told(layout, 5) == "Paddy: It gives 1 sack a trip."
  expect told(layout, 11) == "Canal: Its water has run 2 steps from a spring."
  expect told(layout, 52) == "Lane: The nearest granary is 1 step away."
  expect told(layout, 126) == "Granary: It's the nearest granary for 1 carrier."
}

test "what isn't working says why" {
  var layout = Layout.empty()
  layout.put_all(:paddy, [1, 17])
  layout.put(8, :bridge)
  expect told(layout, 1) == "Paddy: It's flooded, but no hamlet is within three steps."
  expect told(layout, 17) == "Paddy: It's dry. Water soaks only two paddies deep."
  expect told(layout, 8)
    == "Bridge: It's dry. Join it to a spring. No lane leads from here to a granary."
}

test "a hamlet with too much to carry says so" {
  var layout = Layout.empty()
  layout.put_all(:paddy, [2, 3, 4, 8, 9, 11, 12, 14])
  layout.put(1, :hamlet)
  layout.put(5, :granary)
  expect told(layout, 1)
    == "Hamlet: It works 8 paddies, and this carrier takes 6 sacks. "
      + "Another hamlet could carry 2 sacks more. The nearest granary is 1 step away."
}

test "an enclosure is compared with one on flat land" {
  var layout = Layout.empty()
  layout.put_all(:paddy, [1, 6])
  layout.put(2, :hamlet)
  layout.put_all(:hedge, [5, 7, 10, 20, 21])
  expect told(layout, 6)
    == "Duck paddy: It gives 2 sacks a trip. "
      + "A wall of 6 encloses 2 plots here. On flat land it could hold 2."
}

test "a gate names its town, whatever is built on it" {
  var layout = long_lanes()
  layout.put(555, :hedge)
  expect told(layout, 470)
    == "Elm's gate: Free to build on. A granary on this gate would be Elm's market."
  expect told(layout, 555)
    == "Hedge: Ducks can't get through it. A granary on this gate would be Ginkgo's market."
  expect told(layout, 296)
    == "Alder's market: It's the nearest granary for 1 carrier. No road leads to another market."
  expect told(layout, 410) == "Granary: It's the nearest granary for 1 carrier."
}

test "a market gives the nearest other, and its steps" {
  expect told(paved(), 296).ends_with("The nearest market by road is Bamboo's, 10 steps away.")
  expect told(paved(from_ring: 4), 296).ends_with("is Bamboo's, 22 steps away.")
}
