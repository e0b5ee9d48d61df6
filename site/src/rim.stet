// When a stroke that's held near the rim sets the land sliding, and how far. Times are in
// milliseconds.
import ./plane/disk { Point }
import ./plane/lens { Lens }

// The band is the outer fifth of the disk's radius.
const band_radius = 0.8

const time_to_rest = 500.0
const time_to_step = 1000.0

// A pointer that stays within this many pixels of one spot is resting.
const tremble = 9.0

// A longer gap between frames counts as this many milliseconds, so a stall doesn't fling the land.
const longest_frame = 500.0

type Phase = resting(spot: Point, since: F64) | sliding(until: F64)

// A stroke's pointer while it's in the band, where it rests and then slides the land.
pub type RunOn { pub readonly seen: Point, phase: Phase }

pub fn is_in_band(seen: Point) -> Bool { seen.length() >= band_radius }

// The run-on once the pointer has moved to a point of the disk.
pub fn follow(run_on: RunOn?, lens: Lens, seen: Point, now: F64) -> RunOn? {
  claim (result is none) == not is_in_band(seen)

  // A move steers a slide, and never starts one.
  claim if result is some(after) {
    identical(after.seen, seen) and after.is_sliding() == (run_on?.is_sliding() else false)
  }

  // A rest is counted from this move, unless it's one that was already going on.
  claim if result?.phase is some(:resting(_, since)) {
    identical(since, now) or identical(result?.phase, run_on?.phase)
  }

  if not is_in_band(seen) { return none }
  phase: Phase = match run_on?.phase {
    some(:sliding(until)) => :sliding(until)
    some(:resting(spot, since)) if (seen - spot).length() * lens.radius <= tremble =>
      :resting(spot, since)
    else => :resting(seen, now)
  }

  RunOn { seen, phase }
}

pub fn RunOn.is_sliding(self) -> Bool { @phase is :sliding(_) }

// The steps that the land is due to slide in the frame at this time.
pub fn RunOn.advance(edit self, now: F64) -> F64? {
  // The 500 is the rule's own figure. If this said `time_to_rest`, it would share a slip in that.
  claim if old @phase is :resting(_, since) { @is_sliding() == (now > since + 500.0) }
  claim if result is not none { @is_sliding() }
  claim identical(@seen, old @seen)

  from = match @phase {
    :resting(_, since) => since + time_to_rest
    :sliding(until) => until
  }

  if not (now > from) { return none }
  @phase = :sliding(now)
  min(now - from, longest_frame) / time_to_step
}
