// All that follows from a layout: where the water goes, who works what, and the way to a granary.
import ./land { Plot, plot_count }
import ./layout { Layout }
import ./steps { Steps, Terrain }
import ./villages { Village }
import ./water { Water }

pub type Survey {
  pub readonly layout: Layout,
  pub readonly water: Water,
  pub readonly villages: List<Village>,
  pub readonly roads: Steps,
  village_numbers: Map<Plot, Size>,
}
  // The roads lead to every granary, over every plot that can be walked on.
  claim every plot in 0..plot_count {
    @roads.terrain.is_goal[plot] == (@layout.at(plot) == :granary)
      and @roads.terrain.is_open[plot] == @layout.at(plot).is_walkable()
  }

pub fn Survey.new(layout: Layout) -> Survey {
  claim result.layout == layout

  water = Water(layout)
  villages = villages.settle(layout, plot => if water.floods(plot) { 1 } else { 0 })
  roads = Steps(Terrain(plot => layout.at(plot).is_walkable(), plot => layout.at(plot) == :granary))
  Survey { layout, water, villages, roads, village_numbers: number_by_village(villages) }
}

fn number_by_village(settled: [Village]) -> Map<Plot, Size> {
  var numbers = Map<Plot, Size>()
  for number, village in settled {
    for plot in village.hamlets + village.paddies { numbers[plot] = number }
  }

  numbers
}

// The village that a hamlet is in, or that works a paddy.
pub fn Survey.village_of(self, plot: Plot) -> read Village? {
  @villages.get(try @village_numbers.get(plot))
}

// The sacks that a hamlet's carrier takes on each trip.
pub fn Survey.load_of(self, hamlet: Plot) -> Size {
  village = @village_of(hamlet) else return 0
  village.loads()[village.hamlets.find(hamlet) else return 0]
}

// Why something that's built isn't working.
pub table Trouble | label: Str {
  dry             | "Dry"
  unworked        | "No hamlet"
  no_road         | "No road"
}

pub fn Survey.trouble_at(self, plot: Plot) -> Trouble? {
  match @layout.at(plot) {
    :paddy if not @water.floods(plot) => :dry
    :paddy if @village_of(plot) is none => :unworked
    :canal | :bridge if not @water.flows_in(plot) => :dry
    :hamlet if @roads.count(plot) is none => :no_road
    else => none
  }
}
