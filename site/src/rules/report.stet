// What the page says about a plot.
import ./enclosures { Enclosure }
import ./land { Plot }
import ./layout { is_spring }
import ./survey { Survey }
import ./towns { Town }
import ./trade { Trade }
import ./villages { Village }

pub fn title(survey: Survey, plot: Plot) -> Text {
  if plot == land.shrine { return "The shrine" }
  if is_spring(plot) { return "Spring" }
  if towns.behind_gate(plot) is some(town) {
    if town.has_market(survey.layout) { return "{town.label}'s market" }
    if survey.layout.at(plot) == :meadow { return "{town.label}'s gate" }
  }

  if survey.duck_paddies.has(plot) { "Duck paddy" } else { survey.layout.at(plot).label }
}

pub fn in_steps(count: Int) -> Text { count.with_noun("step", "steps") }
pub fn in_sacks(count: Int) -> Text { count.with_noun("sack", "sacks") }

pub fn sentences(survey: Survey, trade: Trade, plot: Plot) -> List<Text> {
  if is_spring(plot) { return ["It waters the paddies and canals beside it."] }
  var said: List<Text> = match survey.layout.at(plot) {
    :meadow => ["Free to build on."]
    :paddy => [about_paddy(survey, plot)]
    :canal => [about_canal(survey, plot)]
    :lane => [about_road(survey, plot)]
    :bridge => [about_canal(survey, plot), about_road(survey, plot)]
    :hamlet => [about_village(survey, plot), about_road(survey, plot)]
    :granary => [about_granary(survey, plot)]
    :hedge => ["Ducks can't get through it."]
  }

  if towns.behind_gate(plot) is some(town) { said.push(about_gate(trade, town)) }
  if survey.enclosure_of(plot) is some(enclosure) { said.push(about_enclosure(enclosure)) }
  said
}

fn about_paddy(survey: Survey, plot: Plot) -> Text {
  if not survey.water.floods(plot) { return "It's dry. Water soaks only two paddies deep." }
  if survey.village_of(plot) is none { return "It's flooded, but no hamlet is within three steps." }
  "It gives {in_sacks(if survey.duck_paddies.has(plot) { 2 } else { 1 })} a trip."
}

fn about_canal(survey: Survey, plot: Plot) -> Text {
  run = survey.water.run_to(plot) else return "It's dry. Join it to a spring."
  "Its water has run {in_steps(run)} from a spring."
}

fn about_road(survey: Survey, plot: Plot) -> Text {
  count = survey.roads.count(plot) else return "No lane leads from here to a granary."
  "The nearest granary is {in_steps(count)} away."
}

fn about_village(survey: Survey, plot: Plot) -> Text {
  village = survey.village_of(plot) else panic("every hamlet is in a village")
  paddies = village.paddies.size.with_noun("paddy", "paddies")
  who = if village.hamlets.size == 1 {
    "It"
  } else {
    "Its village of {village.hamlets.size} hamlets"
  }

  "{who} works {paddies}, and this carrier takes {in_sacks(survey.load_of(plot))}.{about_waste(village)}"
}

fn about_waste(village: Village) -> Text {
  left = village.harvest - village.loads().sum()
  if left == 0 {
    ""
  } else {
    " Another hamlet could carry {in_sacks(min(left, villages.full_load))} more."
  }
}

fn about_granary(survey: Survey, plot: Plot) -> Text {
  served = survey.carriers_to(plot)
  "It's the nearest granary for {served.with_noun("carrier", "carriers")}."
}

fn about_gate(trade: Trade, town: Town) -> Text {
  if not town.has_market(trade.layout) {
    return "A granary on this gate would be {town.label}'s market."
  }

  road = trade.nearest(town) else return "No road leads to another market."
  "The nearest market by road is {road.to.label}'s, {in_steps(road.way.size - 1)} away."
}

pub fn about_enclosure(enclosure: Enclosure) -> Text {
  inside = enclosure.plots.size.with_noun("plot", "plots")
  flat = enclosures.flat_capacity(enclosure.wall.size)
  "A wall of {enclosure.wall.size} encloses {inside} here. On flat land it could hold {flat}."
}
