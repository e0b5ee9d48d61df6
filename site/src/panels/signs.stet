// Signs that point to distant gates. They're on the disk's frame, so that they hide no land.
import browser
import math { pi }
import ../game
import ../plane/bearings
import ../roaming
import ../viewpoint

// The pixels that a sign takes up along the rim.
const sign_width = 56.0

pub view Signs() {
  var radius = 0.0

  <div
    class="signs"
    on.mount={ResizeObserver(_ => @radius = F64(element.client_width) / 2.0).observe(element)}
  >
    if @radius > 0.0 {
      for sign in bearings.signs(viewpoint.camera, sign_width / @radius) {
        <div class="spoke pointer" style.rotate="{pi / 2.0 - sign.bearing}rad"></div>
        <div class="spoke" style.rotate="{pi / 2.0 - sign.place}rad">
          <button
            class="sign plain"
            class.lit={game.lit.has(sign.town)}
            class.below={sign.place.sin() < 0.0}
            tabindex="-1"
            on.click={roaming.travel_to(sign.town.gate, event)}
          >
            {sign.town.label}
          </button>
        </div>
      }
    }
  </div>
}
