// One press of a tool on the land: the stroke that it drags out, and the slide that runs that on.
import extra/gestures { Motion }
import ./aim { Aim, Vantage }
import ./history
import ./outline
import ./plane/disk { Point }
import ./pointing { present_vantage, seen_at, target_at, vantage_of }
import ./rim { RunOn }
import ./viewpoint
import ./work

// A slide looks under the pointer after each such part of a step, so that it skips no plot.
const stride = 0.01

pub type Press {
  pub readonly pointer: Int,  // The id of the mouse or finger that made it.
  pub readonly aim: Aim,
  pub readonly run_on: RunOn? = none,  // This is none unless it's resting at the rim or sliding.
  has_complained: Bool = false,        // A stroke says only once that the rice has run out.
}

// A stroke can't run on past what can't be worked or paid for.
type Headway = free | blocked

pub fn Press.new(pointer: Int, take aim: Aim) -> Press { Press { pointer, aim } }

pub fn Press.lose_aim(edit self) { @aim.lose() }

// Takes the stroke along a move of its pointer.
pub fn Press.follow(edit self, event: PointerEvent, motion: Motion) {
  now = vantage_of(event)
  for at, seen in pointing.track_of(motion, now.lens) {
    is_blocked = (at == 0 or @is_on_new_target(now, seen)) and @extend(now, seen) == :blocked
    if is_blocked or not rim.is_in_band(seen) { @run_on = none }
  }

  @run_on = rim.follow(@run_on, now.lens, seen_at(event), event.time_stamp)
}

// Slides the land as far as is due in the frame at this time.
pub fn Press.advance(edit self, time: F64) {
  claim never uses outline.settled_plot
  claim never uses history.begin_stroke

  var run_on = copy @run_on else return
  is_starting = not run_on.is_sliding()
  distance = run_on.advance(time) else return
  @run_on = if @slide(run_on.seen, distance, is_starting) == :blocked { none } else { run_on }
}

fn Press.slide(edit self, seen: Point, distance: F64, is_starting: Bool) -> Headway {
  // The plot that it has rested on may be one that it can't get past.
  if is_starting and @extend(present_vantage(), seen) == :blocked { return :blocked }
  strides = (distance / stride).ceil().to_int_clamped(low: 1)
  for _ in 0..strides {
    camera = @aim.slide(present_vantage(), seen, distance / F64(strides)) else return :blocked
    viewpoint.slide_to(camera)
    now = present_vantage()
    if @is_on_new_target(now, seen) and @extend(now, seen) == :blocked { return :blocked }
  }

  :free
}

fn Press.is_on_new_target(self, now: Vantage, seen: Point) -> Bool {
  @aim.last != target_at(now.lens, seen)
}

// Takes the stroke to what's at a point of the disk.
fn Press.extend(edit self, now: Vantage, seen: Point) -> Headway {
  target = target_at(now.lens, seen)
  var headway: Headway = if target is none { :blocked } else { :free }
  for along in @aim.drag_to(now, target) {
    if work.use_on(@aim.tool, along) is some(:too_poor(cost)) {
      if not @has_complained { work.complain(@aim.tool, :too_poor(cost)) }
      @has_complained = true
      headway = :blocked
    }
  }

  headway
}
