// Water runs from the springs along canals, and soaks from there through the paddies.
import ./land { Plot }
import ./layout { Layout, is_spring }
import ./steps { Steps, Terrain }

// Water soaks through this many paddies in a row.
pub const soak_depth = 2

pub type Water { flow: Steps, soak: Steps }

pub fn Water.new(layout: Layout) -> Water {
  flow = Steps(Terrain(plot => layout.at(plot).is_channel(), is_spring))
  soak = Steps(Terrain(plot => layout.at(plot) == :paddy, plot => flow.count(plot) is not none))
  Water { flow, soak }
}

// How far water has run to reach this canal, or none if it's dry. A spring counts 0.
pub fn Water.run_to(self, plot: Plot) -> Size? { @flow.count(plot) }

// The canal or spring that feeds this canal.
pub fn Water.upstream_of(self, plot: Plot) -> Plot? { @flow.next(plot) }

pub fn Water.flows_in(self, plot: Plot) -> Bool { @run_to(plot) is not none }

// Whether the plot is a paddy that has water.
pub fn Water.floods(self, plot: Plot) -> Bool {
  @soak.count(plot) is some(depth) and 1 <= depth <= soak_depth
}
