// What the mouse and fingers do on the disk, with the chosen tool.
import extra/gestures { Motion }
import ./aim { Aim, Vantage }
import ./buttons { Buttons }
import ./game
import ./measuring
import ./outline
import ./plane/disk { Point }
import ./plane/lens { Lens }
import ./pointing { is_too_small, lens_of, present_vantage, seen_at, target_at, vantage_of }
import ./rim { RunOn }
import ./roaming { follows_glide }
import ./rules/land { Plot }
import ./tools { Tool }
import ./viewpoint
import ./work

// A slide looks under the pointer after each such part of a step, so that it skips no plot.
const stride = 0.01

pub var tool = Tool.look

var pointers = gestures.Pointers.new()
var aimed: Aim? = none

// The id of the pointer that last pressed the disk, and so has any aim.
var presser = 0

// The stroke's pointer, while it's resting near the rim or sliding the land.
var run_on: RunOn? = none

// A stroke says only once that the rice has run out.
var has_complained = false

pub fn choose(chosen: Tool) {
  @tool = chosen
  measuring.pull_up()
  let_go()
}

// The press that's under way, if there is one, does nothing more with the tool.
pub fn let_go() { @aimed = none }

// Nothing is laid yet, since a second finger may still turn this into a move of the view.
pub fn press(event: PointerEvent) {
  claim never uses Storage

  // Look, the other buttons and a second finger are for moving the view, and never take an aim.
  claim if @tool == :look or event.button != 0 or @pointers.count() > 1 { @aimed is none }

  // Nor do the clicks of someone who's traveling, whatever has slid under the pointer.
  claim if is_too_small(lens_of(event), seen_at(event)) or follows_glide(event) { @aimed is none }

  // A press slides nothing until it has been dragged.
  claim @run_on is none

  @pointers.press(event)
  @presser = event.id
  @aimed = none
  @run_on = none
  if @pointers.count() > 1 or event.button != 0 or @tool == :look { return }
  if follows_glide(event) { return }
  pressed = target_at(lens_of(event), seen_at(event)) else return
  viewpoint.stop_gliding()
  @aimed = Aim(@tool, vantage_of(event), pressed)
  @has_complained = false
  game.begin_stroke()
}

pub fn move(event: PointerEvent) {
  claim never uses outline.settled_plot
  claim never uses game.begin_stroke
  claim any buttons.during(_) returned down { note_buttons(_, down) called }

  if event.touch { outline.follow_middle() } else { outline.follow_mouse(seen_at(event)) }
  down = buttons.during(event.handle)
  note_buttons(event, down)
  motion = @pointers.move(event) else return
  if down == :left_down and @aimed is not none and @tool.paints() {
    follow_pointer(event, motion)
  } else {
    roaming.pan(motion, lens_of(event))
  }
}

pub fn lift(event: PointerEvent) {
  claim never uses outline.settled_plot

  held = @aimed.take()
  if not @pointers.lift(event) { return }
  if event.button == 0 and held is some(press) {
    if press.clicked(vantage_of(event)) is some(target) { use_once(press.tool, target) }
  } else {
    roaming.glide_to_click(event)
  }
}

pub fn cancel(event: PointerEvent) {
  claim never uses Storage

  @aimed = none
  @pointers.cancel(event)
}

// A drag keeps its pointer even off the disk, so one that leaves is no longer dragging.
pub fn move_off(event: PointerEvent) {
  claim never uses Storage

  outline.follow_middle()
  note_buttons(event, :all_up)
}

// No lift comes while another button is down, or for one that's let go in another tab.
fn note_buttons(event: PointerEvent, down: Buttons) {
  // An aim doesn't outlive its button, and a mouse that passes by leaves a finger's alone.
  claim if event.id == @presser and down != :left_down { @aimed is none }
  claim if event.id != @presser { identical(@aimed, old @aimed) }

  if down == :all_up { @pointers.cancel(event) }
  if down != :left_down and event.id == @presser { let_go() }
}

fn follow_pointer(event: PointerEvent, motion: Motion) {
  now = vantage_of(event)
  for at, seen in pointing.track_of(motion, now.lens) {
    if not rim.is_in_band(seen) { @run_on = none }
    if at == 0 or is_on_new_target(now.lens, seen) { extend_stroke(now, seen) }
  }

  @run_on = rim.follow(@run_on, now.lens, seen_at(event), event.time_stamp)
}

fn is_on_new_target(lens: Lens, seen: Point) -> Bool {
  @aimed is some(held) and held.last != target_at(lens, seen)
}

// Takes the stroke to what's under the pointer. A slide stops at what can't be worked or paid for.
fn extend_stroke(now: Vantage, seen: Point) {
  var held = copy @aimed else return
  target = target_at(now.lens, seen)
  if target is none { @run_on = none }
  for along in held.drag_to(now, target) {
    if work.use_on(held.tool, along) is some(:too_poor(cost)) {
      if not @has_complained { work.complain(held.tool, :too_poor(cost)) }
      @has_complained = true
      @run_on = none
    }
  }

  @aimed = held
}

task run_on_at_the_rim {
  run while @aimed is not none and @run_on is not none

  loop { slide_for_frame(await Window.next_frame()) }
}

// A button that's let go in another tab or window may never be reported.
task stop_when_left {
  loop {
    await Window.wait_for(["blur", "visibilitychange"])
    if edit @aimed is some(held) { held.lose() }
  }
}

fn slide_for_frame(time: F64) {
  claim never uses outline.settled_plot
  claim never uses game.begin_stroke

  var pointer = copy @run_on else return
  is_starting = not pointer.is_sliding()
  distance = pointer.advance(time) else return
  @run_on = pointer

  // The plot that it has rested on may be one that it can't get past.
  if is_starting { extend_stroke(present_vantage(), pointer.seen) }
  strides = (distance / stride).ceil().to_int_clamped(low: 1)
  for _ in 0..strides {
    if @run_on is not none { slide(pointer.seen, distance / F64(strides)) }
  }
}

fn slide(seen: Point, distance: F64) {
  var held = copy @aimed else return
  slid = held.slide(present_vantage(), seen, distance)
  @aimed = held
  if slid is some(camera) { viewpoint.slide_to(camera) } else { @run_on = none }
  now = present_vantage()
  if is_on_new_target(now.lens, seen) { extend_stroke(now, seen) }
}

// Uses the tool on the outlined tile, or on the one that will be once a glide has ended.
pub fn use_on_outlined() {
  if @tool == :look { return }
  match outline.settled_plot() {
    some(target) => use_once(@tool, target)
    none => work.complain_of_wilds()
  }
}

fn use_once(used: Tool, target: Plot) {
  // Enter doesn't cut a stroke that's under way into two steps of Undo.
  if not (@aimed is some(held) and held.vantage == present_vantage()) { game.begin_stroke() }
  if work.use_on(used, target) is some(refusal) { work.complain(used, refusal) }
}
