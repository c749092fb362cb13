// Times a play that's being shown, and makes its sounds.
import ./sound
import ./turn { Play }
import ./weather

// This runs from 0 to 1 as the ball flies.
pub var progress = 0.0

pub fn rewind() { @progress = 0.0 }

// Flies the ball, and then leaves the player time to see what came of it.
pub fn play_out(play: Play, ends_period: Bool) {
  if play.target is not none {
    await fly(if weather.is_gale(play.turn.wind) { 4s } else { 2.2s })
  }

  @progress = 1.0
  sound.landing(play)
  await sleep(if play.outcome() is :passed(_) { 400ms } else { 1.6s })
  if ends_period { sound.whistle() }
}

fn fly(time: Duration) {
  sound.kick()
  var last_frame = await Window.next_frame()
  while @progress < 1.0 {
    now = await Window.next_frame()

    // A hidden tab gets no frames, so a long gap counts as a short one.
    @progress = min(@progress + min(now - last_frame, 250.0) / F64(time.ms()), 1.0)
    last_frame = now
  }
}
