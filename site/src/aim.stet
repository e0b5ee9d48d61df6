// What a press of a tool may work on. The aim holds only while the view stays as it was at the
// press, since any move of the view slides plots under the pointer that the player never aimed at.
// The one exception is the slide that it makes itself, for a tool that lays.
import ./plane/camera { Camera }
import ./plane/disk { Point }
import ./plane/lens { Lens }
import ./plane/placing { step_length }
import ./plane/sight
import ./rules/land { Plot }
import ./rules/steps
import ./tools { Tool }

// All that decides which plot is at which pixel of the window.
pub data Vantage { camera: Camera, lens: Lens, top_left: Point }

pub type Aim {
  pub readonly tool: Tool,
  pub readonly pressed_in: Vantage,
  pub readonly vantage: Vantage?,  // This is none once the aim is lost, as when the view moves.
  pub readonly pressed: Plot,
  pub readonly last: Plot?,  // Where the pointer was, or none while it's off the workable land.
}
  // Only a tool that lays ever works in another view than that of its press.
  claim @tool.lays() or @vantage is none or identical(@vantage, some(@pressed_in))

pub fn Aim.new(tool: Tool, take vantage: Vantage, pressed: Plot) -> Aim {
  claim identical(result.pressed_in, vantage) and identical(result.vantage, some(vantage))
  claim result.tool == tool and result.pressed == pressed and result.last == pressed

  Aim { tool, pressed_in: vantage, vantage, pressed, last: pressed }
}

// The plot to work on if the pointer is let go without having been dragged.
pub fn Aim.clicked(self, now: Vantage) -> Plot? {
  claim result == if now == @vantage { some(@pressed) } else { none }

  if now == @vantage { @pressed } else { none }
}

// The plots to work on when the pointer is dragged to `target`.
pub fn Aim.drag_to(edit self, now: Vantage, target: Plot?) -> List<Plot> {
  // A stroke ends for good when the view moves, even if that's put back.
  claim if now == old @vantage {
    identical(@vantage, old @vantage)
  } else {
    result.is_empty() and @vantage is none
  }

  claim is_same_press(self, old self)

  // Nothing is worked on but the two ends, and an unbroken line between them.
  claim if result.first() is some(first) { first == (old @last else target) }
  claim if result.last() is some(last) { last == (target else old @last) }
  claim every i in 1..result.size { land.neighbors(result[i - 1]).has(result[i]) }

  if not @still_holds(now) { return [] }
  plots_between(replace(edit @last, target), target)
}

// The camera once the land has slid some steps from the pointer toward the middle, or none if it
// can't. The aim then holds only in that view.
pub fn Aim.slide(edit self, now: Vantage, seen: Point, distance: F64) -> Camera? {
  // A slide never revives a stroke that another move of the view has ended.
  claim if now != old @vantage { result is none and @vantage is none }
  claim if now == old @vantage and result is none { identical(self, old self) }
  claim is_same_press(self, old self) and @last == old @last
  claim if not @tool.lays() { result is none }

  // It never brings the wilds under the pointer, and only the camera is let off.
  claim if result is some(camera) {
    sight.plot_at(camera, seen) is not none and identical(@vantage, some(Vantage { ..now, camera }))
  }

  if not @still_holds(now) or not @tool.lays() { return none }
  var camera = copy now.camera
  camera.slide(seen, distance * step_length)
  if sight.plot_at(camera, seen) is none { return none }
  @vantage = Vantage { ..now, camera }
  camera
}

// It gives no more plots, though its button may still be down.
pub fn Aim.lose(edit self) {
  claim @vantage is none and is_same_press(self, old self)

  @vantage = none
}

spec fn is_same_press(one: Aim, other: Aim) -> Bool {
  one.tool == other.tool
    and one.pressed == other.pressed
    and identical(one.pressed_in, other.pressed_in)
}

fn Aim.still_holds(edit self, now: Vantage) -> Bool {
  if now != @vantage { @vantage = none }
  @vantage is not none
}

// A pointer can slip over a corner, so a stroke is joined up the shorter way round it.
fn plots_between(from: Plot?, to: Plot?) -> List<Plot> {
  match (from, to) {
    (some(start), some(end)) => steps.overland_to(end).way(start) else []
    (some(only), none) | (none, some(only)) => [only]
    (none, none) => []
  }
}
