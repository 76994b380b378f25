// The wind and the swinging chime, moved on a frame at a time.
import math { tau }
import ../rules/motion { Motion }
import ../rules/rig { Rig }
import ../rules/vector { Vector, heading }
import ../rules/wind { Breeze, Wind }
import ./design
import ./sound

pub var breeze: Breeze = if Window.matches_media("(prefers-reduced-motion: reduce)") {
  :still
} else {
  :light
}

pub var swinging = Motion(Rig(design.current))

// How far the air has carried anything that floats on it.
pub var drift = Vector {}

var air = Wind { breeze: @breeze }

pub fn set_breeze(chosen: Breeze) {
  @breeze = chosen
  @air.breeze = chosen
}

pub fn fan(push: Vector) { @air.fan(push) }

pub fn send_gust() {
  sound.wake()
  fan(heading(tau * F64(Random.below(360)) / 360.0) * 2.2)
}

task follow_design {
  restart on design.current

  @swinging.refit(Rig(design.current))
}

task blow {
  var last_frame = await Window.next_frame()
  var elapsed = 0.0
  loop {
    now = await Window.next_frame()

    // A hidden tab gets no frames, so a long gap counts as a short one.
    seconds = min(now - last_frame, 100.0) / 1000.0
    last_frame = now
    elapsed += seconds
    for strike in @swinging.run(edit @air, until: elapsed) { sound.ring(strike.note, strike.speed) }
    sound.set_wind(@air.blowing().length())
    @drift += @air.blowing() * seconds
  }
}
