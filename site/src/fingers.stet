// Two fingers seldom land together, and the first may use the tool before the second comes. That's
// then taken back. Fingers count anywhere on the page, since one of the two may miss the disk.
import ./bookmark
import ./game
import ./hand
import ./rules/survey { Survey }

// A finger that lands within this many milliseconds of another is part of its gesture.
const time_to_join = 500.0

// When each finger that's down landed, by its id.
var landed_at = Map<Int, F64>()

fn may_be_joined(now: F64) -> Bool { @landed_at.any((_, time) => now - time <= time_to_join) }

// This comes after `hand.press`, for a finger that's on the disk.
pub fn press(event: PointerEvent) {
  claim never uses Storage.set except [bookmark.go_back]

  if not event.touch { return }
  if may_be_joined(event.time_stamp) {
    hand.drop_press()
    bookmark.go_back()
  }

  bookmark.place()
  @landed_at[event.id] = event.time_stamp
}

pub fn lift(event: PointerEvent) { _ = @landed_at.swap_remove(event.id) }

// The land without any stroke that could still be taken back, so that nobody loses a load to one.
pub fn settled_survey(now: F64) -> Survey {
  if may_be_joined(now) { bookmark.marked_survey() } else { game.survey }
}

// The rice that has to stay in the store, so that such a stroke can be taken back.
pub fn reserved_rice(now: F64) -> Size {
  if may_be_joined(now) { bookmark.cost_of_going_back() } else { 0 }
}
