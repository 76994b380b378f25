// What the page asks of whatever makes its sound. Tests put a silent speaker in the browser's
// place.
import ../rules/tubes { Partial }

// `loudness` is from 0 to 1, and `pan` from -1 at the left to 1 at the right.
pub data Tone { partials: List<Partial>, loudness: F64, pan: F64 }

pub port Speaker {
  // Returns false if this browser can't make sound.
  turn_on() -> Bool
  turn_off()

  // It's false while the browser has the sound suspended, and for a moment after `turn_on`.
  is_awake() -> Bool

  // The tone is heard at once, or not at all.
  play(tone: Tone)
  set_wind(strength: F64)
}
