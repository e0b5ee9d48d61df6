// The ruler's decrees, each of which leads to something that's odd about this land.
import ../plane/tiling { Side }
import ./carriers
import ./cord { Cord }
import ./land { Plot }
import ./survey { Survey }
import ./twins

pub table Decree | title: Str            | goal: Int | unit: Str     | reward: Size {
  paddies        | "Sow the land"        | 8         | "paddies"     | 15
  canal          | "Lead the water out"  | 4         | "steps"       | 15
  corner         | "Five at a corner"    | 5         | "paddies"     | 20
  shortcut       | "The long way round"  | 2         | "rings"       | 20
  ducks          | "A home for ducks"    | 1         | "paddy"       | 30
  lanes          | "Parting ways"        | 8         | "steps apart" | 40
  outpost        | "The far country"     | 5         | "rings out"   | 50
  park           | "The royal duck park" | 5         | "plots"       | 60
  plenty         | "A year of plenty"    | 600       | "a minute"    | 200
}

pub table Decree.order(self) -> Str {
  :paddies  => "All the land within six steps of my shrine is yours. Choose Paddy, and lay more beside the water, until your people work eight."
  :canal    => "Dig a canal until its water has run four steps from a spring. Click near the rim to glide out after it."
  :corner   => "My surveyors say that five fields can share one corner. Lay a paddy on each, and show me."
  :shortcut => "Measure between two outlying plots, so that the cord dips two rings nearer the shrine than either end."
  :ducks    => "Close every side of a flooded paddy with hedges or water, and I'll send you ducks."
  :lanes    => "Let twin lanes drift eight steps apart. For your first two, lay a lane where each granary was, and put it one step straight ahead."
  :outpost  => "Settle a hamlet in ring 5 or 6, with a paddy to work and a way to a granary. There are springs out there."
  :park     => "Enclose five plots together, within one wall of hedges or water."
  :plenty   => "Bring in 600 sacks a minute. Short walks and full loads will do it."
}

pub table Decree.lesson(self) -> Str {
  :paddies  => "There's room for plenty more. A hamlet has 44 plots within three steps of it, where flat land has 24."
  :canal    => "Four steps from the shrine, there are 64 plots where a canal could end. On flat land there'd be 16."
  :corner   => "Every corner is like that one. The fifth square is where all the extra room comes from."
  :shortcut => "Each ring is over twice as long as the last, so the quick way between far places is in and out again."
  :ducks    => "One plot takes a wall of four, as it would anywhere. Larger pens won't be such a bargain."
  :lanes    => "Neither lane ever turns, yet each step along them adds two more between the carriers."
  :outpost  => "Four fifths of your land lies in those two rings. Almost everywhere here is near the edge."
  :park     => "Walls never get cheap here. A hedge of 340 round your border would hold 257 plots. On flat land it would hold 14,281."
  :plenty   => "The ruler thinks of granting you a seventh step, learns that it holds 780 more plots, and thinks again."
}

// How far the player has got, in the decree's own unit, up to its goal.
pub fn Decree.progress(self, survey: Survey, cord: Cord?) -> Int {
  reached: Int = match self {
    :paddies => survey.villages.sum(village => Int(village.paddies.size))
    :canal => most(plot => survey.water.run_to(plot) else 0)
    :corner => most(plot => paddies_at_a_corner(survey, plot))
    :shortcut => cord?.sag() else 0
    :ducks => survey.duck_paddies.size
    :lanes => twins.find(survey).first()?.widest_gap() else 0
    :outpost => most(plot => if delivers(survey, plot) { land.ring(plot) } else { 0 })
    :park => survey.enclosures.map(enclosure => enclosure.plots.size).max() else 0
    :plenty => carriers.sacks_a_minute(survey)
  }

  min(reached, @goal)
}

fn most(score: fn(Plot) -> Int) -> Int { land.plots.map(score).max() else 0 }

fn paddies_at_a_corner(survey: Survey, plot: Plot) -> Int {
  if survey.layout.at(plot) != :paddy { return 0 }
  corners = Side.all.filter_map(side => land.round_corner(plot, side))
  corners.map(corner => corner.count(other => survey.layout.at(other) == :paddy)).max() else 1
}

fn delivers(survey: Survey, hamlet: Plot) -> Bool {
  survey.load_of(hamlet) > 0 and survey.roads.count(hamlet) is not none
}
