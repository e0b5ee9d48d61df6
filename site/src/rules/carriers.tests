import ./layout { Layout, Piece, is_spring }

fn run(edit traffic: Traffic, layout: Layout, beats: Int) -> List<Delivery> {
  survey = Survey(layout)
  var deliveries = List<Delivery>()
  for _ in 0..beats { deliveries.append(traffic.advance(survey)) }
  deliveries
}

test "a carrier walks out, delivers, walks home and rests for a beat" {
  survey = Survey(Layout.starter())
  var traffic = Traffic(), path = List<Plot>(), sacks = List<Int>()
  for _ in 0..8 {
    sacks.push(traffic.advance(survey).sum(delivery => Int(delivery.sacks)))
    path.push(traffic.carriers[6].here)
  }

  expect path == [20, 52, 126, 52, 20, 6, 6, 20]
  expect sacks == [0, 0, 0, 4, 0, 0, 0, 0]
  expect sacks_a_minute(survey) == 34
}

test "a granary next door is passed over if no lane leads to it" {
  var layout = Layout.empty()
  layout.put(1, :paddy)
  layout.put(6, :hamlet)
  layout.put(2, :granary)
  layout.put_all(:lane, [20, 52])
  layout.put(126, :granary)
  var traffic = Traffic()
  expect run(edit traffic, layout, 7) == [Delivery { granary: 126, sacks: 1 }]
  layout.put(10, :lane)
  expect run(edit traffic, layout, 5) == [Delivery { granary: 2, sacks: 1 }]
}

test "between granaries that are as near, the first side wins, whichever was built first" {
  (earlier, later) = each((Plot(5), Plot(7)), (Plot(7), Plot(5)))
  var layout = Layout.empty(), traffic = Traffic()
  layout.put(2, :paddy)
  layout.put(1, :hamlet)
  layout.put(earlier, :granary)
  expect run(edit traffic, layout, 3) == [Delivery { granary: earlier, sacks: 1 }]

  // Plot 5 is ahead of the hamlet, and plot 7 is to its right.
  layout.put(later, :granary)
  expect run(edit traffic, layout, 9) == [Delivery { granary: 5, sacks: 1 }; 3]
  expect Survey(layout).roads.way(1) == [1, 5]
}

test "a carrier whose granary is cleared turns back for the other one" {
  var layout = Layout.starter(), traffic = Traffic()
  _ = run(edit traffic, layout, 1)
  layout.put(126, :meadow)
  expect run(edit traffic, layout, 6) == [Delivery { granary: 176, sacks: 2 }; 2]
}

test "with no granary left, carriers go home and deliver nothing" {
  var layout = Layout.starter(), traffic = Traffic()
  _ = run(edit traffic, layout, 2)
  layout.put_all(:meadow, [126, 176])
  expect run(edit traffic, layout, 9).is_empty()
  expect traffic.carriers.all((home, carrier) => carrier == Carrier(home))
}

test "a carrier who's home early waits for the rest of the village" {
  var layout = Layout.starter(), traffic = Traffic()
  layout.put(21, :granary)
  expect run(edit traffic, layout, 5).size == 2
  expect traffic.carriers[6].here == 6 and traffic.carriers[10].here == 10
}

test "a cleared hamlet loses its carrier" {
  var layout = Layout.starter(), traffic = Traffic()
  _ = run(edit traffic, layout, 2)
  layout.put(6, :meadow)
  expect run(edit traffic, layout, 2) == [Delivery { granary: 176, sacks: 2 }]
  expect traffic.carriers.keys() == [10]
}

fn change(edit layout: Layout, place: u8, piece: Piece) {
  plot = Plot(Int(place) % 32)
  if not is_spring(plot) { layout.put(plot, piece) }
}

test "however the land changes, carriers stay on the roads" (changes: [(u8, Piece); 12]) {
  var layout = Layout.starter(), traffic = Traffic()
  for (place, piece) in changes {
    change(edit layout, place, piece)
    for delivery in run(edit traffic, layout, 1) { expect layout.at(delivery.granary) == :granary }
    for _, carrier in traffic.carriers {
      expect layout.at(carrier.here).is_walkable()
      expect carrier.here == carrier.was_at or neighbors(carrier.was_at).has(carrier.here)
    }
  }
}

test "the promised rate is what's delivered" (changes: [(u8, Piece); 12]) {
  var layout = Layout.starter(), traffic = Traffic()
  for (place, piece) in changes { change(edit layout, place, piece) }

  // Trips of up to 11 beats fit exactly into this many. The rate is rounded, too.
  beats = 3465
  sacks = run(edit traffic, layout, beats).sum(delivery => Int(delivery.sacks))
  expect (F64(sacks * 60) / F64(beats)).is_near(F64(sacks_a_minute(Survey(layout))), 0.75)
}
