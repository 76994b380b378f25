// What a whole chime should sound, given every gap that has been measured between its parts. The
// motion is proved against this, and none of it runs.
import ./motion { Strike }
import ./notes { Note }

// These don't come from the code, so that a slip in its limits can't change what's proved.
const parting_gap = 2.0
const softest_strike = 12.0

// One look at the parts `a` and `b`, where the striker is 0 and the tubes count from 1. `faster`
// and `slower` are those two parts' notes, and the striker has none.
pub data Reading { a: Size, b: Size, gap: F64, speed: F64, faster: Note?, slower: Note? }

// Two parts are touching from when they meet until they've parted.
pub spec fn is_touching(history: [Reading], a: Int, b: Int) -> Bool {
  latest = history.last() else return false
  if latest.is_of(a, b) and latest.gap <= 0.0 { return true }
  if latest.is_of(a, b) and latest.gap > parting_gap { return false }
  is_touching(history[..history.size - 1], a, b)
}

pub spec fn Reading.is_of(self, a: Int, b: Int) -> Bool { @a == a and @b == b }

// A reading sounds its tubes if they've newly met, fast enough to hear.
pub spec fn strikes_of(reading: Reading, earlier: [Reading]) -> [Strike] {
  is_fresh = reading.gap <= 0.0 and not is_touching(earlier, reading.a, reading.b)
  if not (is_fresh and reading.speed >= softest_strike) { return [] }
  strike_of(reading.faster, reading.speed) + strike_of(reading.slower, reading.speed)
}

spec fn strike_of(part: Note?, speed: F64) -> [Strike] {
  if part is some(note) { [Strike { note, speed }] } else { [] }
}

// All that the readings from `start` on sound, in order.
pub spec fn strikes_since(history: [Reading], start: Int) -> [Strike] {
  if history.size <= max(start, 0) { return [] }
  earlier = history[..history.size - 1]
  strikes_since(earlier, start) + strikes_of(history[history.size - 1], earlier)
}

// Once two parts have met, they make no sound until they've been seen apart, whatever the other
// parts do meanwhile.
pub proof fn rests_in_silence(history: [Reading], met: Int, later: Int) {
  require 0 <= met < later < history.size
  require history[met].gap <= 0.0 and history[later].is_of(history[met].a, history[met].b)
  require every at in met..later {
    not (history[at].is_of(history[met].a, history[met].b) and history[at].gap > parting_gap)
  }

  claim strikes_of(history[later], history[..later]).is_empty()
}
