// The wind and the swinging chime, moved on a frame at a time.
import math { tau }
import ../rules/motion { Motion }
import ../rules/rig { Rig }
import ../rules/vector { Vector, heading }
import ../rules/wind { Breeze, Wind }
import ./design
import ./recording
import ./sound

const skip_per_frame = 3.0

pub var breeze: Breeze = if Window.matches_media("(prefers-reduced-motion: reduce)") {
  :still
} else {
  :light
}

pub var swinging = Motion(Rig(design.current))

// How far the air has carried anything that floats on it.
pub var drift = Vector {}

var air = Wind { breeze: @breeze }
var elapsed = 0.0
var seconds_to_skip = 0.0

pub live is_skipping = @seconds_to_skip > 0.0
live designed = Rig(design.current)

pub fn set_breeze(chosen: Breeze) { @breeze = chosen }

pub fn fan(push: Vector) { @air.fan(push) }

pub fn send_gust() {
  sound.wake()
  fan(heading(tau * F64(Random.below(360)) / 360.0) * 2.2)
}

// Plays five minutes in a moment, without the sound. Nothing would come of that in still air.
pub fn skip_ahead() {
  if @breeze == :still { set_breeze(:light) }
  @seconds_to_skip = 300.0
}

fn advance(seconds: F64) {
  if @swinging.rig != @designed { @swinging.refit(@designed) }

  // The breeze drops while the mallet plays, so that its melody can be heard.
  @air.breeze = if sound.play.running and not @is_skipping { :still } else { @breeze }
  @elapsed += seconds
  strikes = @swinging.run(edit @air, until: @elapsed)
  recording.add(strikes)
  for strike in strikes {
    if not @is_skipping { sound.ring(strike.note, strike.speed) }
  }

  sound.set_wind(@air.blowing().length())
  @seconds_to_skip = max(@seconds_to_skip - seconds, 0.0)
}

task blow {
  var last_frame = await Window.next_frame()
  loop {
    now = await Window.next_frame()

    // A hidden tab gets no frames, so a long gap counts as a short one.
    seconds = min(now - last_frame, 100.0) / 1000.0
    last_frame = now
    advance(if @is_skipping { skip_per_frame } else { seconds })
    @drift += @air.blowing() * seconds
  }
}
