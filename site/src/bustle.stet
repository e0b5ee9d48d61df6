// The game's beats, and the carriers that walk to them.
import ./clock
import ./fingers
import ./game
import ./rules/carriers { Delivery, Traffic, beats_a_minute }
import ./rules/ledger
import ./rules/towns { Town }

// A hidden tab gets no frames, so a longer gap counts as this many milliseconds.
const longest_frame = 500.0

pub var is_paused = false

// The carriers as this tab shows them, who stand still while it waits.
pub var traffic = Traffic()

// What reached the granaries on the latest beat.
pub var deliveries = List<Delivery>()

// The beats that have passed. Its fraction is how far through their step the carriers are.
pub var beats = 0.0

live hungry = Town.all.filter(town => game.ledger.is_hungry(town))

pub live sacks_a_minute = ledger.store_rate(game.survey, @hungry)

pub fn toggle_pause() { @is_paused = not @is_paused }

task send_everyone_home {
  restart on game.era

  @traffic = Traffic()
  @deliveries = []
}

task take_over_carriers {
  run while clock.is_ours

  @traffic = clock.traffic()
  @deliveries = []
}

task keep_time {
  run while clock.is_ours and not @is_paused

  var last_frame = await Window.next_frame()
  loop {
    now = await Window.next_frame()
    before = @beats
    @beats += min(now - last_frame, longest_frame) / 1000.0 * F64(beats_a_minute) / 60.0
    last_frame = now
    if @beats.floor() > before.floor() { beat(now) }
  }
}

fn beat(now: F64) {
  if not clock.is_still_ours() { return }
  survey = fingers.settled_survey(now)
  @traffic = clock.traffic()
  arrived = @traffic.advance(survey)
  clock.keep_traffic(@traffic)
  @deliveries = arrived
  if not @deliveries.is_empty() { game.receive(@deliveries) }
}
