// All that follows from a layout: where the water goes, who works what, and the way to a granary.
import ./enclosures { Enclosure }
import ./land { Plot, plot_count }
import ./layout { Layout }
import ./steps { Steps, Terrain }
import ./villages { Village }
import ./water { Water }

pub type Survey {
  pub readonly layout: Layout,
  pub readonly water: Water,
  pub readonly enclosures: List<Enclosure>,
  pub readonly duck_paddies: Set<Plot>,
  pub readonly villages: List<Village>,
  pub readonly roads: Steps,
  village_numbers: Map<Plot, Size>,
}
  // The roads lead to every granary, over every plot that can be walked on.
  claim every plot in 0..plot_count {
    @roads.terrain.is_goal[plot] == (@layout.at(plot) == :granary)
      and @roads.terrain.is_open[plot] == @layout.at(plot).is_walkable()
  }
  // Nobody carries rice over a meadow, a paddy, open water or a hedge.
  claim every plot in 0..plot_count {
    @roads.terrain.is_open[plot] == (@layout.at(plot) is not :meadow | :paddy | :canal | :hedge)
  }
  claim villages.shares_out_hamlets(@villages, @layout)

pub fn Survey.new(layout: Layout) -> Survey {
  claim result.layout == layout

  water = Water(layout)
  enclosures = enclosures.find(layout)
  duck_paddies = Set.of(enclosures.flat_map(it => it.plots.filter(plot => water.floods(plot))))
  villages = villages.settle(layout, plot => sacks_from(water.floods(plot), duck_paddies.has(plot)))
  roads = Steps(Terrain(plot => layout.at(plot).is_walkable(), plot => layout.at(plot) == :granary))
  village_numbers = number_by_village(villages)
  Survey { layout, water, enclosures, duck_paddies, villages, roads, village_numbers }
}

table sacks_from(is_flooded: Bool, has_ducks: Bool) -> Size {
  false | _     => 0
  true  | false => 1
  true  | true  => 2
}

fn number_by_village(settled: [Village]) -> Map<Plot, Size> {
  var numbers = Map<Plot, Size>()
  for number, village in settled {
    for plot in village.hamlets + village.paddies { numbers[plot] = number }
  }

  numbers
}

// The village that a hamlet is in, or that works a paddy.
pub fn Survey.village_of(self, plot: Plot) -> read Village? {
  @villages.get(try @village_numbers.get(plot))
}

pub fn Survey.enclosure_of(self, plot: Plot) -> read Enclosure? {
  @enclosures.first_where(enclosure => enclosure.plots.has(plot))
}

// The sacks that a hamlet's carrier takes on each trip.
pub fn Survey.load_of(self, hamlet: Plot) -> Size {
  village = @village_of(hamlet) else return 0
  village.loads()[village.hamlets.find(hamlet) else return 0]
}

// How many carriers take their loads to this granary.
pub fn Survey.carriers_to(self, granary: Plot) -> Size {
  land.plots.count(from => @load_of(from) > 0 and @roads.way(from)?.last() == granary)
}

// Why something that's built isn't working.
pub table Trouble | label: Str {
  dry             | "Dry"
  unworked        | "No hamlet"
  no_road         | "No road"
}

pub fn Survey.trouble_at(self, plot: Plot) -> Trouble? {
  match @layout.at(plot) {
    :paddy if not @water.floods(plot) => :dry
    :paddy if @village_of(plot) is none => :unworked
    :canal | :bridge if not @water.flows_in(plot) => :dry
    :hamlet if @roads.count(plot) is none => :no_road
    else => none
  }
}
