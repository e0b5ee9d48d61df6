// The chosen tool, and whether each event on the disk goes to a press of it or moves the view.
//
// A press can end in two ways while its pointer is still down:
// - It's dropped when the player turns to something else, such as another tool, button or finger,
//   or the guide. The pointer then moves the view, as it does with Look.
// - It loses its aim when the view moves under it, or the tab or window is left. The player may
//   think that the stroke is still going, so the press keeps its pointer, and the stroke does
//   nothing. Otherwise the rest of it would fling the land, or a click would glide.
import extra/gestures
import ./aim { Aim }
import ./buttons { Buttons }
import ./history
import ./measuring
import ./outline
import ./pointing { is_too_small, lens_of, present_vantage, seen_at, target_at, vantage_of }
import ./presses { Press }
import ./roaming { follows_glide }
import ./rules/land { Plot }
import ./tools { Tool }
import ./viewpoint
import ./work

// A press takes the tool with it, so no other can be chosen without dropping the press.
type State = raised(Tool) | pressing(Press)

var state = State.raised(:look)
var pointers = gestures.Pointers.new()

pub live tool = match @state {
  :raised(chosen) => chosen
  :pressing(press) => press.aim.tool
}

pub fn choose(chosen: Tool) {
  @state = :raised(chosen)
  measuring.pull_up()
}

pub fn drop_press() { @state = :raised(@tool) }

// This works on a copy, since the compiler can't tell that a press's code leaves the var alone.
fn change_press(change: fn(edit Press)) {
  :pressing(press) = @state else return
  var changed = copy press
  change(edit changed)
  @state = :pressing(changed)
}

// Nothing is laid yet, since a second finger may still turn this into a move of the view.
pub fn press(event: PointerEvent) {
  claim never uses Storage

  // Look, the other buttons and a second finger are for moving the view, and never start a press.
  claim if @tool == :look or event.button != 0 or @pointers.count() > 1 { @state is :raised(_) }

  // Nor do the clicks of someone who's traveling, whatever has slid under the pointer.
  claim if is_too_small(lens_of(event), seen_at(event)) or follows_glide(event) {
    @state is :raised(_)
  }

  // A press slides nothing until it has been dragged.
  claim if @state is :pressing(press) { press.run_on is none }

  @pointers.press(event)
  drop_press()
  if @pointers.count() > 1 or event.button != 0 or @tool == :look { return }
  if follows_glide(event) { return }
  pressed = target_at(lens_of(event), seen_at(event)) else return
  viewpoint.stop_gliding()
  @state = :pressing(Press(event.id, Aim(@tool, vantage_of(event), pressed)))
  history.begin_stroke()
}

pub fn move(event: PointerEvent) {
  claim never uses outline.settled_plot
  claim never uses history.begin_stroke
  claim any buttons.during(_) returned down { note_buttons(_, down) called }

  if event.touch { outline.follow_middle() } else { outline.follow_mouse(seen_at(event)) }
  down = buttons.during(event.handle)
  note_buttons(event, down)
  motion = @pointers.move(event) else return
  if down == :left_down and @tool.paints() and @state is :pressing(_) {
    change_press(press => press.follow(event, motion))
  } else {
    roaming.pan(motion, lens_of(event))
  }
}

pub fn lift(event: PointerEvent) {
  claim never uses outline.settled_plot

  before = @state
  drop_press()
  if not @pointers.lift(event) { return }
  if event.button == 0 and before is :pressing(press) {
    if press.aim.clicked(vantage_of(event)) is some(target) { use_once(press.aim.tool, target) }
  } else {
    roaming.glide_to_click(event)
  }
}

pub fn cancel(event: PointerEvent) {
  claim never uses Storage

  drop_press()
  @pointers.cancel(event)
}

// A drag keeps its pointer even off the disk, so one that leaves is no longer dragging.
pub fn move_off(event: PointerEvent) {
  claim never uses Storage

  outline.follow_middle()
  note_buttons(event, :all_up)
}

// No lift comes while another button is down, or for one that's let go in another tab.
fn note_buttons(event: PointerEvent, down: Buttons) {
  // A press doesn't outlive its button, and a mouse that passes by leaves a finger's alone.
  claim if @state is :pressing(press) and press.pointer == event.id { down == :left_down }
  claim identical(@state, old @state)
    or (old @state is :pressing(press) and press.pointer == event.id)

  if down == :all_up { @pointers.cancel(event) }
  if down != :left_down and @state is :pressing(press) and press.pointer == event.id {
    drop_press()
  }
}

task run_on_at_the_rim {
  run while @state is :pressing(Press { run_on: some(_), .. })

  loop {
    time = await Window.next_frame()
    change_press(press => press.advance(time))
  }
}

// A button that's let go in another tab or window may never be reported.
task lose_aim_when_left {
  loop {
    await Window.wait_for(["blur", "visibilitychange"])
    change_press(press => press.lose_aim())
  }
}

// Uses the tool on the outlined tile, or on the one that will be once a glide has ended.
pub fn use_on_outlined() {
  if @tool == :look { return }
  match outline.settled_plot() {
    some(target) => use_once(@tool, target)
    none => work.complain_of_wilds()
  }
}

fn use_once(used: Tool, target: Plot) {
  // Enter doesn't cut a stroke that's under way into two steps of Undo.
  is_mid_stroke = @state is :pressing(press) and press.aim.vantage == present_vantage()
  if not is_mid_stroke { history.begin_stroke() }
  if work.use_on(used, target) is some(refusal) { work.complain(used, refusal) }
}
