// Where the signs for distant gates stand on the rim. Angles are counterclockwise from the right.
import ../rules/land
import ../rules/towns { Town }
import ./camera { Camera }
import ./disk { Point }
import ./sight

// `bearing` is the gate's direction, and `place` is that of the sign's middle.
pub data Sign { key town: Town, bearing: F64, place: F64 }

// From the border, the other gates all lie much the same way. So crowded signs stand side by side,
// each taking up the angle `width`.
pub fn signs(camera: Camera, width: F64) -> List<Sign> {
  // Gates crowd toward the shrine, so the rim is cut open on the side that's away from it.
  home = angle_of(camera.motion.apply(sight.center_of(land.shrine)))
  var found = List<Sign>()
  for town in Town.all.filter(it => sight.is_distant(camera, it)) {
    seen = camera.motion.apply(sight.center_of(town.gate))
    bearing = home + angle_of(seen * Point.polar(1.0, -home))
    found.push(Sign { town, bearing, place: bearing })
  }

  found.sort_with((a, b) => a.bearing < b.bearing)

  // Pushing them all one way parts them, and so does the other way. Halfway between is fair to
  // both.
  var forward = found.map(sign => sign.bearing), back = found.map(sign => sign.bearing)
  for at in 1..found.size { forward[at] = max(forward[at], forward[at - 1] + width) }
  for at in reverse 1..found.size { back[at - 1] = min(back[at - 1], back[at] - width) }
  for at, edit sign in found { sign.place = (forward[at] + back[at]) / 2.0 }
  found
}

fn angle_of(point: Point) -> F64 { point.y.atan2(point.x) }
