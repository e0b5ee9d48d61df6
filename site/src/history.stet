// Undo and Redo, and the changes to the land that they step through. Each tab has its own history,
// which lasts only while no other tab changes the land.
import extra/undo
import widgets/toasts
import ./bookmark
import ./game
import ./rules/estate { Refusal }
import ./rules/land { Plot }
import ./rules/layout { Layout, Piece }

pub var strokes = undo.History<Layout>.new(max_steps: 200)

// The game that the strokes lead up to, which is as this tab last left it.
pub var own_layout = Layout.empty()
var own_era: Size = 0

// While this is true, changes join the latest stroke.
var is_mid_stroke = false

// Otherwise Undo would erase what another tab has built, or bring back an old game.
live is_as_left = @own_layout == game.layout and @own_era == game.era

pub live can_undo = @is_as_left and @strokes.can_undo()
pub live can_redo = @is_as_left and @strokes.can_redo()

// Reads the save again, and wipes the history if the game isn't as this tab left it. This comes
// before each change to the land.
pub fn reload_and_wipe_if_stale() {
  game.read_again()
  if @is_as_left { return }
  if @own_era == game.era { bookmark.take_in(@own_layout, game.layout) } else { bookmark.remove() }
  @strokes.clear()
  @is_mid_stroke = false
  @own_layout = game.layout
  @own_era = game.era
}

// The changes from now until the next call are undone together.
pub fn begin_stroke() { @is_mid_stroke = false }

pub fn lay(plot: Plot, piece: Piece) -> Refusal? {
  reload_and_wipe_if_stale()
  refusal = game.lay(plot, piece)
  record_change()
  refusal
}

pub fn clear(plot: Plot) {
  reload_and_wipe_if_stale()
  game.clear(plot)
  record_change()
}

fn record_change() {
  if @own_layout == game.layout { return }
  if not @is_mid_stroke { @strokes.record(@own_layout) }
  @is_mid_stroke = true
  @own_layout = game.layout
}

pub fn undo_stroke() {
  reload_and_wipe_if_stale()
  var wanted = copy game.layout, stepped = copy @strokes
  if stepped.undo(edit wanted) { restore(wanted, stepped) }
}

pub fn redo_stroke() {
  reload_and_wipe_if_stale()
  var wanted = copy game.layout, stepped = copy @strokes
  if stepped.redo(edit wanted) { restore(wanted, stepped) }
}

// Goes back to an earlier land and history, which leaves no step to redo.
pub fn rewind(wanted: Layout, take its_strokes: undo.History<Layout>) {
  if wanted == game.layout { @strokes = its_strokes } else { restore(wanted, its_strokes) }
}

// The rice that this needs may have gone on a charter, and then the history stays as it is too.
fn restore(wanted: Layout, take its_strokes: undo.History<Layout>) {
  game.restore(wanted)
  if game.layout != wanted {
    return toasts.show("Not enough rice", kind: :warning, duration: 3s)
  }

  @strokes = its_strokes
  @is_mid_stroke = false
  @own_layout = game.layout
}
