// Land is enclosed when every way from it to the wilds is stopped by a hedge or by water.
import ./land { Plot }
import ./layout { Layout, is_spring }
import ./steps { Steps, Terrain }

// `wall` is the hedges and water that share a side with the enclosed plots.
pub data Enclosure { plots: List<Plot>, wall: List<Plot> }

fn is_barrier(layout: Layout, plot: Plot) -> Bool {
  is_spring(plot) or layout.at(plot) is :hedge | :canal | :bridge
}

pub fn find(layout: Layout) -> List<Enclosure> {
  is_open = land.plots.map(plot => not is_barrier(layout, plot))
  escapes =
    Steps(Terrain(plot => is_open[plot], plot => is_open[plot] and land.touches_wilds(plot)))
  steps.groups(plot => is_open[plot] and escapes.count(plot) is none).map(plots => {
    touched = Set.of(plots.flat_map(plot => land.neighbors(plot)))
    Enclosure { plots, wall: land.plots.filter(plot => touched.has(plot) and not is_open[plot]) }
  })
}

// The most squares that a wall of this length can enclose on flat land, which it does as a diamond.
pub fn flat_capacity(wall: Size) -> Int {
  if wall < 4 { 0 } else { (wall * wall - 4 * wall + 8) / 8 }
}

expect [4, 6, 7, 8, 12, 28].map(wall => flat_capacity(wall)) == [1, 2, 3, 5, 13, 85]
