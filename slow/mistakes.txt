# Each mistake has a title, its file in site/src with what should catch it, the right code and the
# wrong code. After those come any imports that the wrong code needs.

# What got past the tests while the game was being built.

the thread's figure is for the farther pair of plots
rules/twins.stet caught by rules/twins.tests
- if fraction < 0.5
+ if fraction >= 0.5

the thread's figure is drawn late
draw/life.stet caught by prove
- gap_between(left, right, beats.floor_mod(1.0))
+ gap_between(left, right, 0.0)

the thread's figure is drawn one too large
draw/life.stet caught by prove
- has_room { "{gap.with_noun(
+ has_room { "{(gap + 1).with_noun(

the narrowest twin lanes come first
rules/twins.stet caught by rules/twins.tests
- -Int(twins.widest_gap())
+ Int(twins.widest_gap())

a dry paddy is drawn flooded
draw/ground.stet caught by board.tests
- if is_flooded { paddy_water } else { dry_mud }
+ if is_flooded or plot > 0 { paddy_water } else { dry_mud }

ducks aren't drawn
board.stet caught by board.tests
- life.paint_ducks(easel, game.survey, bustle.beats)
+ if bustle.beats < 0.0 { life.paint_ducks(easel, game.survey, bustle.beats) }

a carrier doesn't wait for the village
rules/traffic.stet caught by rules/carriers.tests
- village.hamlets.any(home => @carriers[home].errand != :resting)
+ village.hamlets.all(home => @carriers[home].errand != :resting)

# Moving the view.

a click works on the plot where it's let go
hand.stet caught by prove
- press.aim.clicked(vantage_of(event)) is some(target)
+ press.aim.clicked(vantage_of(event)) is some(_) and target_at(lens_of(event), seen_at(event)) is some(target)

a click doesn't ask whether the view has moved
hand.stet caught by prove
- aim.clicked(vantage_of(event))
+ aim.clicked(press.aim.vantage else vantage_of(event))

a stroke goes on after the view has moved
aim.stet caught by prove
- if now != @vantage {
+ if now.lens != @vantage?.lens {

scrolling uses the tool
roaming.stet caught by check
- motion = gestures.wheel(event)
+ hand.use_on_outlined(); motion = gestures.wheel(event)
import ./hand

a key that glides uses the tool
commands.stet caught by check
- viewpoint.glide_to_plot(land.shrine)
+ { viewpoint.glide_to_plot(land.shrine); hand.use_on_outlined() }

a key that glides undoes a stroke
commands.stet caught by roaming.tests
- viewpoint.glide_to_plot(land.shrine)
+ { viewpoint.glide_to_plot(land.shrine); history.undo_stroke() }

dragging with the right button uses the tool
hand.stet caught by prove
- > 1 or event.button != 0 or
+ > 1 or

a late second finger uses the tool
hand.stet caught by fingers.tests
- @pointers.count() > 1 or
+ @pointers.count() > 2 or

dragging with Hamlet lays hamlets
hand.stet caught by hand.tests
- and @tool.paints() and
+ and

a task writes over the save
game.stet caught by check
- if @slot.is_unreadable {
+ if @rice == 0 { @slot.set(Reign()) } else if @slot.is_unreadable {

taking in rice wipes the land
game.stet caught by check
- { it.receive(deliveries) }
+ { it.receive(deliveries); it.estate.restore(Layout.empty()) }

starting over doesn't wait for a yes
panels/guide.stet caught by prove
- if not await dialog.confirm(
+ if @is_open and not await dialog.confirm(

a click that glides isn't remembered
roaming.stet caught by roaming.tests
- @glided_at = event.time_stamp
+ @glided_at = none

a quick stroke jumps to its end
pointing.stet caught by presses.tests
- in reverse 0..pixels
+ in reverse 0..1

an aim isn't told that the page has scrolled
pointing.stet caught by hand.tests
- (event.client_y - event.y).round()
+ 0.0

Enter works on the middle plot, though another is outlined
outline.stet caught by hand.tests
- (@hovered_tile else viewpoint.destination()).stance
+ viewpoint.destination().stance

a finger that has lifted still counts
app.stet caught by fingers.tests
- on.pointerup={fingers.lift(event)}
+ on.pointerleave={outline.follow_middle()}

taking a stroke back loses Redo
history.stet caught by fingers.tests
- { @strokes = its_strokes } else
+ { @strokes.clear() } else

carriers walk on a stroke that may be taken back
bustle.stet caught by fingers.tests
- fingers.settled_survey(now)
+ fingers.settled_survey(now + 500.0)

# Running on at the rim.

a slide doesn't ask whether the view has moved
presses.stet caught by prove
- @aim.slide(present_vantage(),
+ @aim.slide(copy @aim.vantage else present_vantage(),

a slide runs into the wilds
aim.stet caught by prove
- if sight.plot_at(camera, seen) is none
+ if sight.plot_at(now.camera, seen) is none

a slide begins a new step of Undo
presses.stet caught by check
- if is_starting and
+ if is_starting { history.begin_stroke() } else if

a slide starts on a plot that can't be paid for
presses.stet caught by sliding.tests
- if is_starting and
+ if is_starting and distance < 0.0 and

a quick move across the middle doesn't stop a slide
presses.stet caught by sliding.tests
- not rim.is_in_band(seen) {
+ not rim.is_in_band(seen_at(event)) {

a tremble isn't resting
rim.stet caught by sliding.tests
- const tremble = 9.0
+ const tremble = 1.0

Clear runs on at the rim
tools.stet caught by prove
- { @piece is not none }
+ { @piece is not none or self == :clear }

a press outlives the left button while the right is down
hand.stet caught by prove
- if down != :left_down and @state
+ if down == :all_up and @state

# The cord.

the cord takes the shallowest way
rules/cord.stet caught by prove
- plot), land.ring(plot)))
+ plot), -land.ring(plot)))

the way round is worked out from the first peg
rules/cord.stet caught by prove
- way_round: round?.reversed()
+ way_round: way_round(from, to)

# Several tabs.

each tab keeps carriers of its own
clock.stet caught by clock.tests
- "paddies-carriers", Underway {},
+ "paddies-carriers", Underway {}, area: :session,

a beat doesn't ask who has the clock
bustle.stet caught by prove
- if not clock.is_still_ours() { return }
+ if not clock.is_ours { return }

a closed tab keeps the clock
clock.stet caught by clock.tests
- window.on_pagehide(_ => give_up())
+ window.on_beforeprint(_ => give_up())

# Carriers.

a tie goes to the last side
rules/steps.stet caught by prove
- neighbors(from).first_where(next => @counts[next]
+ neighbors(from).last_where(next => @counts[next]

a carrier jumps home
rules/carriers.stet caught by prove
- @here = @trail.pop() else @home
+ @trail.clear(); @here = @home

carriers move twice in a beat
rules/traffic.stet caught by prove
- if carrier.walk(survey) is some(delivery) { deliveries.push(delivery) }
+ for _ in 0..2 { if carrier.walk(survey) is some(delivery) { deliveries.push(delivery) } }

a beat drops a delivery
rules/traffic.stet caught by prove
- { deliveries.push(delivery) }
+ { if deliveries.size < 5 { deliveries.push(delivery) } }

carriers walk over hedges
rules/layout.stet caught by prove
- self is :lane | :bridge | :hamlet | :granary
+ self is :lane | :bridge | :hamlet | :granary | :hedge

the store gains a sack too many
rules/reign.stet caught by prove
- @estate.earn(rest)
+ @estate.earn(rest + 1)

the store gains each delivery twice
bustle.stet caught by bustle.tests
- game.receive(@deliveries)
+ game.receive(@deliveries); game.receive(@deliveries)

carriers keep their loads after starting over
clock.stet caught by game.tests
- .era == game.era
+ .era <= game.era

# Rice.

a bridge is charged in full
rules/estate.stet caught by prove
- cost = Int(laid.cost) - existing.cost
+ cost = Int(laid.cost)

a paddy on a lane makes a bridge
rules/layout.stet caught by prove
- :lane   | :canal => :bridge
+ :lane   | :canal or :paddy => :bridge

the Hamlet tool lays a granary
tools.stet caught by work.tests
- | :hamlet
+ | :granary

a reward is paid a step early
rules/reign.stet caught by prove
- cord) < decree.goal { return }
+ cord) < decree.goal - 1 { return }

a reward is a sack too large
rules/decrees.stet caught by rules/decrees.tests
- | "plots"       | 60
+ | "plots"       | 61

Undo in one tab erases another's work
history.stet caught by history.tests
- pub live can_undo = @is_as_left and
+ pub live can_undo =

Undo in a tab that slept erases another's work
game.stet caught by history.tests
- @slot.read_again()
+ if @rice < 0 { @slot.read_again() }

another tab's rice wipes out Undo
history.stet caught by history.tests
- @own_layout == game.layout and
+ @own_layout == game.layout and game.rice <= 30 and

two uses of Enter are undone together
hand.stet caught by hand.tests
- some(target) => use_once(@tool, target)
+ some(target) => if work.use_on(@tool, target) is some(refusal) { work.complain(@tool, refusal) }

a stroke doesn't say that the rice has run out
presses.stet caught by presses.tests
- if not @has_complained
+ if @has_complained

# The towns.

the load that feeds a town isn't split
rules/ledger.stet caught by prove
- delivery.sacks - taken
+ if taken > 0 { 0 } else { delivery.sacks }

a charter is sold at a higher price than was shown
rules/reign.stet caught by prove
- if price != shown
+ if price < shown

a charter leaves a sack too few for a farm
rules/reign.stet caught by prove
- smallest_farm = 40
+ smallest_farm = 39

a press is held to the price that's drawn after it
charters.stet caught by charters.tests
- @price_pressed.take() else @in_sight.price()
+ max(@price_pressed.take() else 0, game.ledger.price())

the price is noted after the tab has caught up
app.stet caught by charters.tests
- charters.note_offers_on_use()
+ clock.take_over_on_use(); charters.note_offers_on_use()

an Undo that's refused is used up
history.stet caught by history.tests
- return toasts.show("Not enough rice"
+ toasts.show("Not enough rice"

a tie between markets goes to the later town
rules/trade.stet caught by rules/trade.tests
- least <= count
+ least < count

a fed town's rice is left out of the store's rate
bustle.stet caught by panels/towns.tests
- game.ledger.is_hungry(town)
+ game.ledger.has_charter(town)

# The land.

a dry paddy gets ducks
rules/survey.stet caught by rules/model.tests
- it.plots.filter(plot => water.floods(plot))
+ it.plots.filter(plot => layout.at(plot) == :paddy)

a village reaches four steps
rules/villages.stet caught by rules/model.tests
- way.size - 1 > reach
+ way.size - 2 > reach

an outpost needs no road
rules/decrees.stet caught by rules/model.tests
- > 0 and survey.roads.count(hamlet) is not none
+ > 0

a park adds up separate pens
rules/decrees.stet caught by rules/model.tests
- enclosure.plots.size).max() else 0
+ Int(enclosure.plots.size)).sum()
