// The game's clock, and the carriers that walk to it.
import ./fingers
import ./game
import ./rules/carriers { Delivery, Traffic, beats_a_minute }

// A hidden tab gets no frames, so a longer gap than this counts as this many seconds.
const longest_frame = 0.5

pub var is_paused = false
pub var traffic = Traffic()

// What reached the granaries on the latest beat.
pub var deliveries = List<Delivery>()

// The beats that have passed. Its fraction is how far through their step the carriers are.
pub var beats = 0.0

pub live sacks_a_minute = carriers.sacks_a_minute(game.survey)

pub fn toggle_pause() { @is_paused = not @is_paused }

task send_everyone_home {
  restart on game.era

  @traffic = Traffic()
  @deliveries = []
}

task keep_time {
  run while not @is_paused

  var last_frame = await Window.next_frame()
  loop {
    now = await Window.next_frame()
    before = @beats
    @beats += min((now - last_frame) / 1000.0, longest_frame) * F64(beats_a_minute) / 60.0
    last_frame = now
    if @beats.floor() > before.floor() { beat(now) }
  }
}

fn beat(now: F64) {
  // Nobody may lose a load to a stroke that a second finger could still take back.
  survey = if fingers.may_be_joined(now) { game.survey_at_bookmark() } else { game.survey }
  @deliveries = @traffic.advance(survey)
  sacks = @deliveries.sum(delivery => Int(delivery.sacks))
  if sacks > 0 { game.earn(sacks) }
}
