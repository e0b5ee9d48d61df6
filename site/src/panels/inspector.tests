import test_tabs { css }
import ../colors
import ../player { Player }
import ../rules/layout { Layout }
import ../rules/samples

with test_tabs

// A hamlet with rice to spare, inside a wall, has the longest report.
fn at_longest_report(width: Int, height: Int) -> Player {
  player = Player(width: width, height: height)
  var layout = Layout.starter()
  layout.put_all(:paddy, [4, 7, 9])
  layout.put_all(:hedge, land.plots.filter(plot => land.ring(plot) == land.radius))
  player.load(layout)
  player.hover(6)
  player
}

fn bottom_of(player: Player, selector: Str) -> F64 {
  box = player.tab.bounding_box(css(selector))
  box.y + box.height
}

test "a long report isn't hidden by the next panel on a laptop" {
  player = at_longest_report(1366, 680)
  expect player.tab.has_text(css("#report"), "A wall of")
  expect bottom_of(player, "#report") <= bottom_of(player, ".inspector")
}

test "on any screen, each panel holds all its words" {
  set_time_limit(2m)
  player = at_longest_report(1280, 800)
  for (width, height) in [
    (1280, 800), (1366, 560), (1024, 700), (820, 1180), (844, 390), (360, 740),
  ] {
    player.tab.resize(width, height)
    player.hover(6)
    for number in 1..=player.tab.count(css(".sheet")) {
      sheet = ".sheet:nth-of-type({number})"
      expect bottom_of(player, "{sheet} > :last-child") <= bottom_of(player, sheet)
    }
  }
}

test "a market's road is reported and dotted, just while the market is outlined" {
  player = Player()
  player.load(samples.two_markets())
  player.hover(296)
  expect player.text("#piece") == "Alder's market"
  expect player.text("#report").ends_with("The nearest market by road is Bamboo's, 10 steps away.")
  expect player.sees_between(6, 10, colors.plum) and not player.sees_between(10, 29, colors.plum)
  player.hover(126)
  expect not player.sees_between(6, 10, colors.plum)
}

test "a village shares an odd harvest as evenly as it can" {
  player = Player.at_shrine()
  player.tab.click("Paddy")
  player.click(4)
  expect player.text("#rice, #rate") == "27 | +43"
  for (hamlet, load) in [(6, 3), (10, 2)] {
    player.hover(hamlet)
    expect player.text("#report")
      == "Its village of 2 hamlets works 5 paddies, "
        + "and this carrier takes {load} sacks. The nearest granary is 3 steps away."
  }
}

test "a hamlet with no road still takes the paddies that it's nearest to" {
  player = Player.at_shrine()
  player.tab.click("Hamlet")
  player.click(9)
  expect player.text("#rice, #rate") == "18 | +17"
  player.hover(8)
  expect player.tab.has_text(css("#report"), "It gives 1 sack a trip.")
  player.tab.click("Undo")
  expect player.text("#rice, #rate") == "30 | +34"
}

test "the plot under the mouse is described" {
  player = Player()
  player.hover(10)
  expect player.text("#piece, #place") == "Hamlet | Ring 2"
  expect player.text("#report")
    == "Its village of 2 hamlets works 4 paddies, "
      + "and this carrier takes 2 sacks. The nearest granary is 3 steps away."
}
