// Two fingers seldom land together, and the first may use the tool before the second comes. That's
// then taken back. Fingers count anywhere on the page, since one of the two may miss the disk.
import ./game
import ./hand

// A finger that lands within this many milliseconds of another is part of its gesture.
const time_to_join = 500.0

// When each finger that's down landed, by its id.
var landed_at = Map<Int, F64>()

pub fn may_be_joined(now: F64) -> Bool { @landed_at.any((_, time) => now - time <= time_to_join) }

// This comes after `hand.press`, for a finger that's on the disk.
pub fn press(event: PointerEvent) {
  claim never uses Storage.set except [game.return_to_bookmark]

  if not event.touch { return }
  if may_be_joined(event.time_stamp) {
    hand.drop_press()
    game.return_to_bookmark()
  }

  game.place_bookmark()
  @landed_at[event.id] = event.time_stamp
}

pub fn lift(event: PointerEvent) { _ = @landed_at.swap_remove(event.id) }
