// Decides when a touch between two things is a fresh collision, which is all that makes a sound.

// Two things that have touched must get more than this many millimeters apart before they can sound
// again. Without the margin, the jitter of a resting contact would count as many collisions.
const parting_gap = 2.0

// A touch that's slower than this, in millimeters a second, is silent.
const softest_strike = 12.0

// What's remembered about one pair of things.
pub type Contact { pub readonly is_touching: Bool }

pub fn Contact.new() -> Contact { Contact { is_touching: false } }

// Takes the pair's latest gap and closing speed, and returns whether they sound.
pub fn Contact.observe(edit self, gap: F64, speed: F64) -> Bool {
  claim result == (not old @is_touching and gap <= 0.0 and speed >= softest_strike)
  claim if gap <= 0.0 { @is_touching }
  claim if gap > parting_gap { not @is_touching }
  claim if 0.0 < gap <= parting_gap { @is_touching == old @is_touching }

  is_fresh = gap <= 0.0 and not @is_touching
  if is_fresh { @is_touching = true }
  if gap > parting_gap { @is_touching = false }
  is_fresh and speed >= softest_strike
}

// Once two things have touched, no run of gaps and speeds makes them sound until they've parted.
pub proof fn never_chatters(contact: Contact, readings: [(F64, F64)]) {
  require contact.is_touching
  require every reading in readings { reading.0 <= parting_gap }
  claim sounds(contact, readings) == 0

  if readings.size > 0 {
    never_chatters(observed(contact, readings[0]).0, readings[1..])
  }
}

// How many sounds a run of gaps and speeds makes.
spec fn sounds(contact: Contact, readings: [(F64, F64)]) -> Int {
  first = readings.first() else return 0
  (next, is_heard) = observed(contact, first)
  (if is_heard { 1 } else { 0 }) + sounds(next, readings[1..])
}

spec fn observed(contact: Contact, reading: (F64, F64)) -> (Contact, Bool) {
  var next = contact
  is_heard = next.observe(reading.0, reading.1)
  (next, is_heard)
}
