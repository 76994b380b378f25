// How a chime swings. It's worked out from above, at the level of the striker, where the striker
// and the tubes are discs on pendulums. The sail is a second pendulum that hangs from the striker.
import ./contact { Contact }
import ./readings { Reading, is_touching, strikes_since }
import ./notes { Note }
import ./rig { Rig, sail_drop, striker_drop, tube_radius }
import ./vector { Vector, heading }
import ./wind { Wind }

// Every step is this long, so the chime plays the same at any frame rate.
const step_seconds = 1.0 / 240.0

const gravity = 9810.0
const striker_grams = 90.0
const sail_grams = 60.0

// How hard a wind of strength 1 pushes. The sail's is an acceleration, and a tube's is a force for
// each millimeter of its length.
const push_on_sail = 1000.0
const push_on_tube = 25.0

// How much of their speed the parts lose to the air each second.
const sail_drag = 0.9
const striker_drag = 0.3
const tube_drag = 1.0

// How much of its closing speed a collision gives back.
const bounce = 0.6

// `speed` is how fast the tube met what it struck, in millimeters a second.
pub data Strike { note: Note, speed: F64 }

// `offset` is how far a part has swung from where it rests.
pub data Swing { offset: Vector = Vector {}, velocity: Vector = Vector {} }

fn Swing.accelerate(edit self, acceleration: Vector, drag: F64) {
  @velocity += (acceleration - @velocity * drag) * step_seconds
  @offset += @velocity * step_seconds
}

// The pull back toward rest on a cord of this length. It stiffens past `reach`, which keeps the
// parts from tangling in a gale.
fn pull_back(offset: Vector, cord: F64, reach: F64) -> Vector {
  offset * (-gravity / cord * (1.0 + offset.dot(offset) / (reach * reach)))
}

// Something that can collide. The striker is the one with no note.
data Disc { note: Note?, rest: Vector, radius: F64, grams: F64 }

// The striker, and then each tube.
fn discs_of(rig: Rig) -> List<Disc> {
  claim are_discs_of(result, rig)

  var discs: List<Disc> = [
    Disc { note: none, rest: Vector {}, radius: rig.striker_radius, grams: striker_grams },
  ]
  for tube in rig.tubes {
    discs.push(Disc { note: tube.note, rest: tube.hook, radius: tube_radius, grams: tube.grams })
  }

  discs
}

spec fn are_discs_of(discs: [Disc], rig: Rig) -> Bool {
  discs.size == rig.tubes.size + 1
    and identical(discs[0], Disc {
      note: none,
      rest: Vector {},
      radius: rig.striker_radius,
      grams: striker_grams,
    })
    and every at in 1..discs.size {
      tube = rig.tubes[at - 1]
      identical(discs[at], Disc {
        note: tube.note,
        rest: tube.hook,
        radius: tube_radius,
        grams: tube.grams,
      })
    }
}

// There's a swing for each disc, and a contact for each pair of them. `twist` is how far the sail
// has turned on its cord, in radians. `history` has every reading since the chime was at rest.
pub type Motion {
  pub readonly rig: Rig,
  pub readonly sail: Swing = Swing {},
  pub readonly twist: F64 = 0.0,
  discs: List<Disc>,
  swings: List<Swing>,
  contacts: List<List<Contact>>,
  pub readonly history: ProofOnly<List<Reading>> = proof_only([]),
}
  claim are_discs_of(@discs, @rig)
  claim @swings.size == @discs.size and @contacts.size == @discs.size
  claim every later, row in @contacts { row.size == later }
  // Nothing but a reading of a pair's own gap ever changes whether it's touching.
  claim every b in 0..@discs.size {
    every a in 0..b { @contacts[b][a].is_touching == is_touching(@history, a, b) }
  }

pub fn Motion.new(rig: Rig) -> Motion {
  claim identical(result.rig, rig) and result.is_at_rest()

  discs = discs_of(rig)
  swings = List.filled(discs.size, Swing {})
  contacts = List.filled_by(discs.size, later => List.filled(later, Contact()))
  Motion { rig, discs, swings, contacts }
}

spec fn Motion.is_at_rest(self) -> Bool {
  @history.is_empty()
    and identical(@sail, Swing {})
    and every swing in @swings { identical(swing, Swing {}) }
}

// A chime that's altered goes on swinging, and what was touching still is. Both go by the hook,
// whichever tube is now on it. But with more or fewer tubes every hook has moved, so it starts from
// rest.
pub fn Motion.refit(edit self, rig: Rig) {
  claim identical(@rig, rig)
  claim if rig.tubes.size == old @rig.tubes.size {
    identical(self, Motion { ..old self, rig, discs: @discs })
  } else {
    @is_at_rest()
  }

  // Nor does an alteration move two parts together or apart.
  claim if rig.has_layout_of(old @rig) {
    every b in 0..@discs.size {
      every a in 0..b { identical(@reading(a, b).gap, (old self).reading(a, b).gap) }
    }
  }

  if rig.tubes.size == @rig.tubes.size {
    @discs = discs_of(rig)
    @rig = rig
  } else {
    self = Motion(rig)
  }
}

pub fn Motion.striker_offset(self) -> Vector { @swings[0].offset }

pub fn Motion.tube_offset(self, place: Size) -> Vector { @swings[place + 1].offset }

// Runs until the wind's clock reaches `until`, and returns the strikes in the order they happened.
pub fn Motion.run(edit self, edit wind: Wind, until: F64) -> List<Strike> {
  // Each fresh collision strikes its own tubes once, and there are no other strikes.
  claim identical(result, strikes_since(@history, old @history.size))
  claim @has_gone_on_from(old self)
  claim every strike in result { @rig.has(strike.note) }

  // It can't keep that rule by stopping short, or by never looking at some pair.
  claim not (wind.seconds < until)
  claim if old wind.seconds < until { @has_read_pairs_below(@discs.size, old @history.size) }

  var strikes = List<Strike>()
  while wind.seconds < until {
    invariant @has_played(strikes, old self)
    invariant identical(wind, old wind) or @has_read_pairs_below(@discs.size, old @history.size)

    wind.advance(step_seconds)
    @swing_sail_and_striker(wind)
    @swing_tubes(wind)
    for later in 1..@discs.size {
      invariant @has_read_pairs_below(later, old @history.size)

      for earlier in 0..later {
        invariant @has_read_pairs_below(later, old @history.size)

        @collide(earlier, later, edit strikes)
      }
    }
  }

  strikes
}

spec fn Motion.has_gone_on_from(self, start: Motion) -> Bool {
  identical(@rig, start.rig)
    and start.history.size <= @history.size
    and identical(@history[..start.history.size], start.history)
}

spec fn Motion.has_played(self, strikes: [Strike], start: Motion) -> Bool {
  @has_gone_on_from(start)
    and identical(strikes, strikes_since(@history, start.history.size))
    and every strike in strikes { @rig.has(strike.note) }
}

spec fn Motion.has_read(self, a: Int, b: Int, since: Int) -> Bool {
  any at, reading in @history { at >= since and reading.is_of(a, b) }
}

spec fn Motion.has_read_pairs_below(self, end: Int, since: Int) -> Bool {
  every b in 0..end {
    every a in 0..b { @has_read(a, b, since) }
  }
}

// The wind pushes mostly on the sail's face, and the sail twirls one way and then the other as its
// cord winds up. That sends the striker round in loops, which is why neighbors tend to sound in
// turn.
fn Motion.swing_sail_and_striker(edit self, wind: Wind) {
  air = wind.blowing()
  winding = (4.0 * (wind.seconds * 0.23).cos()).clamp(-1.0, 1.0)
  @twist += 2.1 * winding * min(air.length() * 4.0, 1.0) * step_seconds
  face = heading(@twist)

  // A gust is rough enough to catch the sail even edge on, so a sweep always gets an answer.
  caught = face * air.dot(face) + wind.gust * 0.6

  sail_pull = pull_back(@sail.offset - @striker_offset(), sail_drop - striker_drop, reach: 160.0)
  cord_pull = pull_back(@striker_offset(), striker_drop, reach: @rig.radius * 0.6)
  share = sail_grams / striker_grams
  @sail.accelerate(sail_pull + caught * push_on_sail, sail_drag)
  @swings[0].accelerate(cord_pull * (1.0 + share) - sail_pull * share, striker_drag)
}

// A tube swings from its hook as if its weight were halfway between its hole and its middle. Eddies
// shake each one at its own rate, and grow fast with the wind, so a strong gust knocks tubes
// together.
fn Motion.swing_tubes(edit self, wind: Wind) {
  steady = wind.blowing()
  for place, tube in @rig.tubes {
    spin = (6.2 + 0.15 * F64(place)) * (if place % 2 == 0 { 1.0 } else { -1.0 })
    eddy = heading(wind.seconds * spin) * (1.1 * steady.dot(steady))
    air = steady + eddy
    edit swing = @swings[place + 1]
    pull = pull_back(swing.offset, (tube.hole + striker_drop) / 2.0, reach: 50.0)
    swing.accelerate(pull + air * (push_on_tube * tube.length / tube.grams), tube_drag)
  }
}

// Bounces two discs apart if they overlap. In a fresh collision each tube of the two sounds, and
// the one that was moving faster is counted first.
fn Motion.collide(edit self, a: Size, b: Size, edit strikes: List<Strike>) {
  proved require a < b < @discs.size
  claim identical(@history, old @history + [(old self).reading(a, b)])
  claim identical(
    strikes,
    old strikes + readings.strikes_of((old self).reading(a, b), old @history),
  )
  claim identical(@rig, old @rig)
  claim every at in old strikes.size..strikes.size { @rig.has(strikes[at].note) }

  @history = proof_only(@history + [@reading(a, b)])
  between = @discs[b].rest + @swings[b].offset - @discs[a].rest - @swings[a].offset
  gap = between.length() - @discs[a].radius - @discs[b].radius
  normal = between.direction()
  speed = (@swings[a].velocity - @swings[b].velocity).dot(normal)

  if @contacts[b][a].observe(gap, speed) {
    is_a_faster = @swings[a].velocity.length() >= @swings[b].velocity.length()
    for at in if is_a_faster { [a, b] } else { [b, a] } {
      if @discs[at].note is some(note) { strikes.push(Strike { note, speed }) }
    }
  }

  if gap < 0.0 {
    @push_apart(a, b, normal * -gap, normal * ((1.0 + bounce) * max(speed, 0.0)))
  }
}

// How two discs stand just now.
spec fn Motion.reading(self, a: Size, b: Size) -> Reading {
  require a < b < @discs.size

  between = @discs[b].rest + @swings[b].offset - @discs[a].rest - @swings[a].offset
  is_a_faster = @swings[a].velocity.length() >= @swings[b].velocity.length()
  Reading {
    a,
    b,
    gap: between.length() - @discs[a].radius - @discs[b].radius,
    speed: (@swings[a].velocity - @swings[b].velocity).dot(between.direction()),
    faster: @discs[if is_a_faster { a } else { b }].note,
    slower: @discs[if is_a_faster { b } else { a }].note,
  }
}

// The lighter disc takes more of both the move and the change in velocity.
fn Motion.push_apart(edit self, a: Size, b: Size, overlap: Vector, rebound: Vector) {
  share = @discs[b].grams / (@discs[a].grams + @discs[b].grams)
  @swings[a].offset -= overlap * share
  @swings[a].velocity -= rebound * share
  @swings[b].offset += overlap * (1.0 - share)
  @swings[b].velocity += rebound * (1.0 - share)
}
