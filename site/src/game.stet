// The game in progress, which is kept in the browser.
import storage
import extra/undo
import widgets/toasts
import ./rules/carriers { Delivery }
import ./rules/cord { Cord }
import ./rules/decrees { Decree }
import ./rules/estate { Refusal }
import ./rules/land { Plot }
import ./rules/lanterns
import ./rules/layout { Layout, Piece }
import ./rules/reign { NoSale, Reign }
import ./rules/survey { Survey }
import ./rules/towns { Town }
import ./rules/trade { Trade }
import ./rules/twins

live slot = storage.slot("paddies", Reign())

pub live layout = @slot.value.estate.layout
pub live rice = @slot.value.estate.rice()
pub live fulfilled = @slot.value.fulfilled
pub live decree = @slot.value.decree()
pub live era = @slot.value.era
pub live ledger = @slot.value.ledger
pub live survey = Survey(@layout)
pub live trade = Trade(@layout)
pub live lit = Town.all.filter(town => lanterns.is_lit(@ledger, @trade, town))
pub live is_festival = lanterns.is_festival(@ledger, @trade)
pub live twin_lanes = twins.find(@survey)

var history = undo.History<Layout>.new(max_steps: 200)

// The game that the history leads up to, which is as this tab last left it.
var own_layout = Layout.empty()
var own_era: Size = 0

// While this is true, changes join the latest step of the history.
var is_mid_stroke = false

// The land and the history as they'd be if this tab had built nothing since some moment.
data Bookmark { layout: Layout, history: undo.History<Layout> }

var bookmark: Bookmark? = none

// Otherwise Undo would erase what another tab has built, or bring back an old game.
live is_as_left = @own_layout == @layout and @own_era == @era

pub live can_undo = @is_as_left and @history.can_undo()
pub live can_redo = @is_as_left and @history.can_redo()

task warn_if_unreadable {
  if @slot.is_unreadable {
    toasts.show(
      "Your saved game couldn't be read, so this is a new one.",
      kind: :error,
      duration: 0s,
    )
  }
}

// The changes from now until the next call are undone together.
pub fn begin_stroke() { @is_mid_stroke = false }

pub fn lay(plot: Plot, piece: Piece) -> Refusal? {
  before = saved_layout()
  refusal = @slot.change(it => it.estate.lay(plot, piece))
  remember(before)
  refusal
}

pub fn clear(plot: Plot) {
  before = saved_layout()
  @slot.change(it => it.estate.clear(plot))
  remember(before)
}

// A tab that slept may not have heard that its game is over.
pub fn receive(deliveries: [Delivery]) {
  grown_in = @era
  @slot.change(it => if it.era == grown_in { it.receive(deliveries) })
}

pub fn take_reward(asked: Decree, cord: Cord?) { @slot.change(it => it.take_reward(asked, cord)) }

pub fn buy_charter(town: Town, shown: Size, reserved: Size) -> NoSale? {
  @slot.change(it => it.buy_charter(town, shown, reserved: reserved))
}

pub fn start_over() {
  @slot.change(it => it = Reign { ..Reign(), era: it.era + 1 })
}

// A tab that slept may have missed another's saves.
pub fn read_again() { @slot.read_again() }

// This comes before each change to the land.
fn saved_layout() -> Layout {
  read_again()
  if not @is_as_left { catch_up() }
  @layout
}

fn catch_up() {
  @history.clear()
  @is_mid_stroke = false
  if @own_era != @era { @bookmark = none }
  if edit @bookmark is some(mark) {
    mark.layout.copy_changes(@own_layout, @layout)
    mark.history.clear()
  }

  @own_layout = @layout
  @own_era = @era
}

fn remember(take before: Layout) {
  if before == @layout { return }
  if not @is_mid_stroke { @history.record(before) }
  @is_mid_stroke = true
  @own_layout = @layout
}

pub fn undo_stroke() {
  var wanted = saved_layout(), stepped = copy @history
  if stepped.undo(edit wanted) { restore(wanted, stepped) }
}

pub fn redo_stroke() {
  var wanted = saved_layout(), stepped = copy @history
  if stepped.redo(edit wanted) { restore(wanted, stepped) }
}

// The rice that this needs may have gone on a charter, and then the history stays as it is too.
fn restore(wanted: Layout, take its_history: undo.History<Layout>) {
  @slot.change(it => it.estate.restore(wanted))
  if @layout != wanted {
    return toasts.show("Not enough rice", kind: :warning, duration: 3s)
  }

  @history = its_history
  @is_mid_stroke = false
  @own_layout = @layout
}

pub fn place_bookmark() {
  now = saved_layout()
  @bookmark = Bookmark { layout: now, history: @history }
}

// Takes back what this tab has done to the land since the bookmark, and leaves no step to redo.
pub fn return_to_bookmark() {
  now = saved_layout()
  mark = @bookmark.take() else return
  if mark.layout == now { @history = mark.history } else { restore(mark.layout, mark.history) }
}

pub fn survey_at_bookmark() -> Survey {
  if @bookmark is some(mark) and mark.layout != @layout { Survey(mark.layout) } else { @survey }
}

pub fn refund_since_bookmark() -> Size {
  if @bookmark is some(mark) { max(mark.layout.cost() - @own_layout.cost(), 0) } else { 0 }
}
