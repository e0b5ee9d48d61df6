import random
import ./carriers { Traffic }
import ./land { Plot }
import ./layout { Layout, Piece, is_spring }
import ./samples { game_on, long_lanes, with_town }
import ./survey { Survey }

test "the load that feeds a town is split, and those behind it go to the store" {
  var reign = with_town(game_on(long_lanes(), 100), :alder, 293)
  reign.receive([Delivery { granary: 296, sacks: 6 }; 3])
  expect reign.ledger.sacks(:alder) == 300 and reign.estate.rice() == 111
}

test "handing rice over agrees with doing so a sack at a time" (
  wants: [u8?; 8],
  loads: List<(Town?, u8)>,
) {
  var reign = game_on(long_lanes(), 100), store = 100, had = Map<Plot, Int>()
  for at, town in Town.all {
    sacks = 300 - Int(wants[at] else continue)
    reign = with_town(reign, town, sacks)
    had[town.gate] = sacks
  }

  deliveries = loads.map(((town, sacks)) => Delivery { granary: town?.gate else 410, sacks })
  for delivery in deliveries {
    for _ in 0..delivery.sacks {
      if edit had.get(delivery.granary) is some(sacks) and sacks < 300 {
        sacks += 1
      } else {
        store += 1
      }
    }
  }

  reign.receive(deliveries)
  expect reign.estate.rice() == store
  for town in Town.all {
    expect reign.ledger.sacks(town) == (had.get(town.gate) else 0)
  }
}

test "the rates of the store and of each hungry town are what they then get" {
  var luck = random.new(each(0..4)), layout = samples.paved()
  for plot in 1..130 {
    if not is_spring(plot) {
      layout.put(plot, [Piece.lane, :lane, :paddy, :hamlet][luck.below(4)])
    }
  }

  (survey, hungry) = (Survey(layout), [Town.alder, :cedar, :dogwood, :hazel])
  var traffic = Traffic(), deliveries = List<Delivery>()
  for _ in 0..1200 { deliveries.append(traffic.advance(survey)) }
  for town in hungry {
    sacks = deliveries.filter(it => it.granary == town.gate).sum(it => Int(it.sacks))
    expect (F64(sacks) / 20.0).is_near(F64(town_rate(survey, town)), 0.9)
    deliveries.retain(it => it.granary != town.gate)
  }

  rest = deliveries.sum(it => Int(it.sacks))
  expect rest > 0 and (F64(rest) / 20.0).is_near(F64(store_rate(survey, hungry)), 0.9)
}
