import ../plane/placing
import ../plane/tiling
import ./enclosures
import ./layout { Layout, Piece, is_spring }
import ./reign { Reign }
import ./steps

test "a new game has met no decree" {
  survey = Survey(Layout.starter())
  expect Decree.all.map(decree => decree.progress(survey, none)) == [4, 2, 2, 0, 0, 6, 2, 0, 34]
}

test "the decrees ask and pay what they always have" {
  expect Decree.all.map(decree => decree.goal) == [8, 4, 5, 2, 1, 8, 5, 5, 600]
  expect Decree.all.map(decree => decree.reward) == [15, 15, 20, 20, 30, 40, 50, 60, 200]
}

fn build(edit reign: Reign, piece: Piece, plots: [Plot]) {
  for plot in plots.filter(it => not is_spring(it)) {
    reign.estate.clear(plot)
    expect reign.estate.lay(plot, piece) is none
  }
}

fn finish(edit reign: Reign, decree: Decree) {
  expect reign.decree() == decree
  expect decree.progress(Survey(reign.estate.layout), Cord(126, 176)) == decree.goal
  reign.take_reward(decree, Cord(126, 176))
}

test "every decree can be met in turn, and the rewards pay for all but the last" {
  var reign = Reign()
  build(edit reign, :paddy, [4, 7, 9, 15])
  finish(edit reign, :paddies)
  build(edit reign, :canal, [31, 78])
  finish(edit reign, :canal)
  build(edit reign, :paddy, [19, 23])
  finish(edit reign, :corner)
  finish(edit reign, :shortcut)
  build(edit reign, :hedge, [14, 15, 16])
  finish(edit reign, :ducks)
  build(edit reign, :lane, [126, 176])
  build(edit reign, :granary, [296, 410])
  finish(edit reign, :lanes)
  build(edit reign, :paddy, [51])
  build(edit reign, :hamlet, [125])
  expect Decree.outpost.progress(Survey(reign.estate.layout), none) == 2
  build(edit reign, :granary, land.neighbors(125)[..1])
  finish(edit reign, :outpost)
  park = land.round_corner(25, :ahead) else []
  build(
    edit reign,
    :hedge,
    park.flat_map(plot => land.neighbors(plot)).filter(plot => not park.has(plot)),
  )
  finish(edit reign, :park)
  reign.estate.earn(1000)
  farm_widely(edit reign)
  finish(edit reign, :plenty)
  expect reign.decree() is none
}

fn farm_widely(edit reign: Reign) {
  build(edit reign, :canal, land.plots.filter(plot => land.ring(plot) <= 3))
  build(edit reign, :paddy, land.plots.filter(plot => land.ring(plot) == 4))
  for hamlet in land.plots.filter(plot => land.ring(plot) == 5 and plot % 12 == 0) {
    build(edit reign, :hamlet, [hamlet])
    build(edit reign, :granary, land.neighbors(hamlet)[..1])
  }
}

test "no other spring feeds the starting canal when it's dug two plots farther" {
  from_its_end = steps.overland_to(11)
  expect land.plots.filter(plot => is_spring(plot) and (from_its_end.count(plot) else 0) <= 3)
    == [0]
}

test "the figures in the lessons are right" {
  expect land.plots.count(plot => 1 <= land.ring(plot) <= 3) == 44
  expect land.plots.count(plot => land.ring(plot) == 4) == 64
  expect land.plots.count(plot => land.ring(plot) >= 5) * 100 / land.plot_count == 81
  expect land.plots.count(plot => land.ring(plot) < 6) == 257
  expect enclosures.flat_capacity(340) == 14_281

  var seventh_ring = Set<tiling.Tile>()
  for plot in land.plots {
    stance = placing.follow(land.route_to(plot)).stance
    for side in Side.all {
      if land.beside(plot, side) is none { seventh_ring.add(stance.across(side).tile) }
    }
  }

  expect seventh_ring.size == 780
}
