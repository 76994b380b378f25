// The air around the chime: a breeze that wanders by itself, and the gusts that someone fans into
// it. A wind of strength 1 keeps the chime playing steadily.
import ./vector { Vector, heading }

pub table Breeze | label: Str | strength: F64 {
  still          | "Still"    | 0.0
  light          | "Light"    | 0.52
  brisk          | "Brisk"    | 1.2
}

const strongest_gust = 3.0
const gust_seconds = 1.1

// `sweep` is the way that the latest pushes have gone, which smooths out a shaky hand.
pub data Wind {
  breeze: Breeze,
  sweep: Vector = Vector {},
  gust: Vector = Vector {},
  seconds: F64 = 0.0,
}

// Every push strengthens the gust and turns it, so fanning to and fro doesn't cancel itself out.
pub fn Wind.fan(edit self, push: Vector) {
  strength = min(@gust.length() + push.length(), strongest_gust)
  @sweep = (@sweep + push).at_most(0.3)
  @gust = @sweep.direction() * strength
}

pub fn Wind.advance(edit self, seconds: F64) {
  @seconds += seconds
  fade = (-seconds / gust_seconds).exp()
  @gust = @gust * fade
  @sweep = @sweep * fade
}

// The waves here have unrelated periods, so the breeze doesn't settle into a pattern. It comes from
// every side in turn, so it favors no tube.
pub fn Wind.blowing(self) -> Vector {
  swell = 0.8 + 0.35 * (@seconds * 0.53).sin() + 0.25 * (@seconds * 1.37).sin()
  angle = @seconds * 0.11 + 0.9 * (@seconds * 0.31).sin()
  heading(angle) * (@breeze.strength * swell) + @gust
}
