// The wind and the swinging chime, moved on a frame at a time.
import math { tau }
import ../rules/logbook { Logbook }
import ../rules/motion { Motion, Strike }
import ../rules/rig { Rig }
import ../rules/vector { Vector, heading }
import ../rules/wind { Breeze, Wind }
import ./design
import ./mallet
import ./recording
import ./sound

const skip_per_frame = 3.0

pub var breeze: Breeze = if Window.matches_media("(prefers-reduced-motion: reduce)") {
  :still
} else {
  :light
}

pub var swinging = Motion(Rig(design.current))

// How far the air has carried anything that floats on it.
pub var drift = Vector {}

var air = Wind { breeze: @breeze }
var elapsed = 0.0
var seconds_to_skip = 0.0

pub live is_skipping = @seconds_to_skip > 0.0
live designed = Rig(design.current)

pub fn set_breeze(chosen: Breeze) { @breeze = chosen }

pub fn fan(push: Vector) { @air.fan(push) }

pub fn send_gust() {
  sound.wake()
  fan(heading(tau * F64(Random.below(360)) / 360.0) * 2.2)
}

// Plays five minutes in a moment, without the sound. Nothing would come of that in still air.
pub fn skip_ahead() {
  if @breeze == :still { set_breeze(:light) }
  @seconds_to_skip = 300.0
}

fn advance(hanging: Rig, seconds: F64) {
  // The wind plays the order that's hanging, even if that has only just changed.
  proved require hanging.order() == design.order
  claim before Motion.run(played, _, _) { played.rig.order() == hanging.order() }
  claim Motion.run.calls.size == 1

  // What was touching in the last frame still is, or a resting contact would sound again.
  claim before Motion.run(played, _, _) {
    hanging.tubes.size != old @swinging.rig.tubes.size
      or identical(played.history, old @swinging.history)
  }

  // Its strikes all go into that order's record, once, and nothing else does.
  claim after Motion.run returned played { played.is_empty() or Logbook.add called }
  claim Logbook.add.calls.size <= 1 and Logbook.clear never called
  claim before Logbook.add(_, order, recorded) {
    order == hanging.order() and last Motion.run returned played and identical(played[..], recorded)
  }

  // No record gets a note that it has no tube for, whose arrows couldn't be drawn.
  claim before Logbook.add(_, order, recorded) {
    every strike in recorded { order.has(strike.note) }
  }

  // Nothing rings but the next of those strikes, so none can ring twice.
  claim before sound.ring(note, speed, _) {
    last Motion.run returned played
      and sound.ring.calls.size < played.size
      and identical(played[sound.ring.calls.size], Strike { note, speed })
  }

  // They all ring, unless the minutes are being skipped.
  claim after Motion.run returned played {
    sound.ring.calls.size == if old @is_skipping { 0 } else { played.size }
  }

  is_heard = not @is_skipping
  if @swinging.rig != hanging { @swinging.refit(hanging) }

  // The breeze drops while the mallet plays, so that its melody can be heard.
  @air.breeze = if mallet.play.running and is_heard { :still } else { @breeze }
  @elapsed += seconds
  strikes = @swinging.run(edit @air, until: @elapsed)
  recording.add(hanging.order(), strikes)
  if is_heard {
    for at, strike in strikes {
      invariant sound.ring.calls.size == at

      sound.ring(strike.note, strike.speed)
    }
  }

  sound.set_wind(@air.blowing().length())
  @seconds_to_skip = max(@seconds_to_skip - seconds, 0.0)
}

task blow {
  var last_frame = await Window.next_frame()
  loop {
    now = await Window.next_frame()

    // A hidden tab gets no frames, so a long gap counts as a short one.
    seconds = min(now - last_frame, 100.0) / 1000.0
    last_frame = now
    advance(@designed, if @is_skipping { skip_per_frame } else { seconds })
    @drift += @air.blowing() * seconds
  }
}
