// The game in progress, which is kept in the browser.
import storage
import extra/undo
import widgets/toasts
import ./rules/cord { Cord }
import ./rules/decrees { Decree }
import ./rules/estate { Refusal }
import ./rules/land { Plot }
import ./rules/layout { Layout, Piece }
import ./rules/reign { Reign }
import ./rules/survey { Survey }
import ./rules/twins

live slot = storage.slot("paddies", Reign(), on.outside_change: forget_stale_history())

pub live layout = @slot.value.estate.layout
pub live rice = @slot.value.estate.rice()
pub live fulfilled = @slot.value.fulfilled
pub live decree = @slot.value.decree()
pub live era = @slot.value.era
pub live survey = Survey(@layout)
pub live twin_lanes = twins.find(@survey)

var history = undo.History<Layout>.new(max_steps: 200)

// The layout as this tab last left it.
var own_layout: Layout? = none

// While this is true, changes join the latest step of the history.
var is_mid_stroke = false

pub live can_undo = @history.can_undo()
pub live can_redo = @history.can_redo()

task warn_if_unreadable {
  if @slot.is_unreadable {
    toasts.show(
      "Your saved game couldn't be read, so this is a new one.",
      kind: :error,
      duration: 0s,
    )
  }
}

// The changes from now until the next call are undone together.
pub fn begin_stroke() { @is_mid_stroke = false }

pub fn lay(plot: Plot, piece: Piece) -> Refusal? {
  before = saved_layout()
  refusal = @slot.change(it => it.estate.lay(plot, piece))
  remember(before)
  refusal
}

pub fn clear(plot: Plot) {
  before = saved_layout()
  @slot.change(it => it.estate.clear(plot))
  remember(before)
}

// A tab that slept may not have heard that its game is over.
pub fn earn(sacks: Size) {
  grown_in = @era
  @slot.change(it => if it.era == grown_in { it.estate.earn(sacks) })
}

pub fn take_reward(asked: Decree, cord: Cord?) { @slot.change(it => it.take_reward(asked, cord)) }

pub fn start_over() {
  @slot.change(it => it = Reign { ..Reign(), era: it.era + 1 })
}

task forget_old_game {
  restart on @era

  @history.clear()
}

// A tab that slept may have missed another's saves. Hearing of them clears a stale history.
fn saved_layout() -> Layout {
  @slot.read_again()
  @layout
}

fn remember(take before: Layout) {
  if before == @layout { return }
  if not @is_mid_stroke { @history.record(before) }
  @is_mid_stroke = true
  @own_layout = @layout
}

pub fn undo_stroke() {
  var wanted = saved_layout()
  if @history.undo(edit wanted) { restore(wanted) }
}

pub fn redo_stroke() {
  var wanted = saved_layout()
  if @history.redo(edit wanted) { restore(wanted) }
}

fn restore(wanted: Layout) {
  @slot.change(it => it.estate.restore(wanted))
  @is_mid_stroke = false
  @own_layout = @layout
}

// Undo would erase what another tab has built.
fn forget_stale_history() {
  if @own_layout == @layout { return }
  @history.clear()
  @is_mid_stroke = false
}
