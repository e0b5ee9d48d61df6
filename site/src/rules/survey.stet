// All that follows from a layout: where the water goes, who works what, and the way to a granary.
import ./land { Plot, plot_count }
import ./layout { Layout }
import ./steps { Steps, Terrain }
import ./villages { Village }
import ./water { Water }

pub type Survey {
  pub readonly layout: Layout,
  pub readonly water: Water,
  pub readonly villages: List<Village>,
  pub readonly roads: Steps,
}
  // The roads lead to every granary, over every plot that can be walked on.
  claim every plot in 0..plot_count {
    @roads.terrain.is_goal[plot] == (@layout.at(plot) == :granary)
      and @roads.terrain.is_open[plot] == @layout.at(plot).is_walkable()
  }

pub fn Survey.new(layout: Layout) -> Survey {
  claim result.layout == layout

  water = Water(layout)
  villages = villages.settle(layout, plot => if water.floods(plot) { 1 } else { 0 })
  roads = Steps(Terrain(plot => layout.at(plot).is_walkable(), plot => layout.at(plot) == :granary))
  Survey { layout, water, villages, roads }
}

// The village that a hamlet is in, or that works a paddy.
pub fn Survey.village_of(self, plot: Plot) -> read Village? {
  @villages.first_where(village => village.hamlets.has(plot) or village.paddies.has(plot))
}

// The sacks that a hamlet's carrier takes on each trip.
pub fn Survey.load_of(self, hamlet: Plot) -> Size {
  village = @village_of(hamlet) else return 0
  village.loads()[village.hamlets.find(hamlet) else return 0]
}
