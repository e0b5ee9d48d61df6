// The moment that a second finger goes back to, when it takes back what the first has done.
import extra/undo
import ./game
import ./history
import ./rules/layout { Layout }
import ./rules/survey { Survey }

// The land and the history as they'd be if this tab had built nothing since that moment.
data Bookmark { layout: Layout, strokes: undo.History<Layout> }

var placed: Bookmark? = none

pub fn place() {
  history.reload_and_wipe_if_stale()
  @placed = Bookmark { layout: game.layout, strokes: history.strokes }
}

pub fn remove() { @placed = none }

// Another tab has changed the land. Going back mustn't lose that, or offer an Undo that would.
pub fn take_in(before: Layout, after: Layout) {
  if edit @placed is some(mark) {
    mark.layout.copy_changes(before, after)
    mark.strokes.clear()
  }
}

pub fn go_back() {
  history.reload_and_wipe_if_stale()
  if @placed.take() is some(mark) { history.rewind(mark.layout, mark.strokes) }
}

// The land as it would be after going back.
pub fn marked_survey() -> Survey {
  if @placed is some(mark) and mark.layout != game.layout {
    Survey(mark.layout)
  } else {
    game.survey
  }
}

// The rice that going back would take out of the store.
pub fn cost_of_going_back() -> Size {
  if @placed is some(mark) { max(mark.layout.cost() - history.own_layout.cost(), 0) } else { 0 }
}
