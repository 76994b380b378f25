// Decides when a touch between two things is a fresh collision, which is all that makes a sound.

// Two things that have touched must get more than this many millimeters apart before they can sound
// again. Without the margin, the jitter of a resting contact would count as many collisions.
const parting_gap = 2.0

// A touch that's slower than this, in millimeters a second, is silent.
const softest_strike = 12.0

// What's remembered about one pair of things.
pub type Contact { pub readonly is_touching: Bool }

pub fn Contact.new() -> Contact { Contact { is_touching: false } }

// Takes the pair's latest gap and closing speed, and returns whether they sound.
pub fn Contact.observe(edit self, gap: F64, speed: F64) -> Bool {
  claim result == (not old @is_touching and gap <= 0.0 and speed >= softest_strike)
  claim if gap <= 0.0 { @is_touching }
  claim if gap > parting_gap { not @is_touching }
  claim if 0.0 < gap <= parting_gap { @is_touching == old @is_touching }

  is_fresh = gap <= 0.0 and not @is_touching
  if is_fresh { @is_touching = true }
  if gap > parting_gap { @is_touching = false }
  is_fresh and speed >= softest_strike
}
