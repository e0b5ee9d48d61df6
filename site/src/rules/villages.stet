// Hamlets that share a side are one village, which pools the rice from the paddies near it.
import ./land { Plot, plots }
import ./layout { Layout }
import ./steps { Steps, Terrain }

// A hamlet's people go this many steps to a paddy, over any land.
pub const reach = 3

// A carrier takes at most this many sacks at a time.
pub const full_load = 6

// `harvest` is the sacks that its paddies have ready for each trip.
pub data Village { hamlets: List<Plot>, paddies: List<Plot> = [], harvest: Size = 0 }

// Villages are made of hamlets, and each hamlet is in just one.
pub spec fn shares_out_hamlets(villages: [Village], layout: Layout) -> Bool {
  steps.are_apart(villages.map(village => village.hamlets)) and every plot in 0..land.plot_count {
    (layout.at(plot) == :hamlet) == any village in villages { village.hamlets.has(plot) }
  }
}

// Each paddy that yields anything is worked by the village of the nearest hamlet in reach.
pub fn settle(layout: Layout, yield_of: fn(Plot) -> Size) -> List<Village> {
  claim shares_out_hamlets(result, layout)

  var villages =
    steps.groups(plot => layout.at(plot) == :hamlet).map(hamlets => Village { hamlets })
  to_hamlets = Steps(Terrain(_ => true, plot => layout.at(plot) == :hamlet))
  for paddy in plots {
    if yield_of(paddy) == 0 { continue }
    way = to_hamlets.way(paddy) else continue
    if way.size - 1 > reach { continue }
    owner = villages.find_where(village => village.hamlets.has(way[way.size - 1]))
    edit village = villages[owner else panic("every hamlet is in a village")]
    village.paddies.push(paddy)
    village.harvest += yield_of(paddy)
  }

  villages
}

// The sacks for each hamlet's carrier, in the order of `hamlets`.
pub fn Village.loads(self) -> List<Size> {
  claim result.size == @hamlets.size
  claim result.sum() == min(@harvest, @hamlets.size * full_load)
  claim every load in result { load <= full_load }

  share(@harvest, @hamlets.size)
}

// Shares a harvest out as evenly as it goes. What the carriers can't take stays in the fields.
fn share(harvest: Size, carriers: Size) -> List<Size> {
  claim result.size == carriers
  claim result.sum() == min(harvest, carriers * full_load)
  claim every load in result { load <= full_load }

  var loads = List<Size>(), left = min(harvest, carriers * full_load)
  for served in 0..carriers {
    invariant loads.size == served and loads.sum() + left == min(harvest, carriers * full_load)
    invariant 0 <= left <= (carriers - served) * full_load

    load = left.ceil_div(carriers - served)
    loads.push(load)
    left -= load
  }

  loads
}

expect share(7, 3) == [3, 2, 2]
expect share(1, 2) == [1, 0]
expect share(13, 2) == [6, 6]
