// How a chime swings. It's worked out from above, at the level of the striker, where the striker
// and the tubes are discs on pendulums. The sail is a second pendulum that hangs from the striker.
import ./contact { Contact }
import ./notes { Note }
import ./rig { Rig, sail_drop, striker_drop, tube_radius }
import ./vector { Vector, heading }
import ./wind { Wind }

// Every step is this long, so the chime plays the same at any frame rate.
const step_seconds = 1.0 / 240.0

const gravity = 9810.0
const striker_grams = 90.0
const sail_grams = 60.0

// How hard a wind of strength 1 pushes. The sail's is an acceleration, and a tube's is a force for
// each millimeter of its length.
const push_on_sail = 1000.0
const push_on_tube = 25.0

// How much of their speed the parts lose to the air each second.
const sail_drag = 0.9
const striker_drag = 0.3
const tube_drag = 1.0

// How much of its closing speed a collision gives back.
const bounce = 0.6

// `speed` is how fast the tube met what it struck, in millimeters a second.
pub data Strike { note: Note, speed: F64 }

// `offset` is how far a part has swung from where it rests.
pub data Swing { offset: Vector = Vector {}, velocity: Vector = Vector {} }

fn Swing.accelerate(edit self, acceleration: Vector, drag: F64) {
  @velocity += (acceleration - @velocity * drag) * step_seconds
  @offset += @velocity * step_seconds
}

// The pull back toward rest on a cord of this length. It stiffens past `reach`, which keeps the
// parts from tangling in a gale.
fn pull_back(offset: Vector, cord: F64, reach: F64) -> Vector {
  offset * (-gravity / cord * (1.0 + offset.dot(offset) / (reach * reach)))
}

// Something that can collide. The striker is the one with no note.
data Disc { note: Note?, rest: Vector, radius: F64, grams: F64 }

// The striker, and then each tube.
fn discs_of(rig: Rig) -> List<Disc> {
  var discs: List<Disc> = [
    Disc { note: none, rest: Vector {}, radius: rig.striker_radius, grams: striker_grams },
  ]
  for tube in rig.tubes {
    discs.push(Disc { note: tube.note, rest: tube.hook, radius: tube_radius, grams: tube.grams })
  }

  discs
}

// There's a swing for each disc, and a contact for each pair of them. `twist` is how far the sail
// has turned on its cord, in radians.
pub type Motion {
  pub readonly rig: Rig,
  pub readonly sail: Swing = Swing {},
  pub readonly twist: F64 = 0.0,
  discs: List<Disc>,
  swings: List<Swing>,
  contacts: List<List<Contact>>,
}

pub fn Motion.new(rig: Rig) -> Motion {
  discs = discs_of(rig)
  swings = List.filled(discs.size, Swing {})
  contacts = List.filled_by(discs.size, later => List.filled(later, Contact()))
  Motion { rig, discs, swings, contacts }
}

// A chime that's altered goes on swinging, and what was touching still is. But with more or fewer
// tubes every hook has moved, so it starts from rest.
pub fn Motion.refit(edit self, rig: Rig) {
  if rig.tubes.size == @rig.tubes.size {
    @discs = discs_of(rig)
    @rig = rig
  } else {
    self = Motion(rig)
  }
}

pub fn Motion.striker_offset(self) -> Vector { @swings[0].offset }

pub fn Motion.tube_offset(self, place: Size) -> Vector { @swings[place + 1].offset }

// Runs until the wind's clock reaches `until`, and returns the strikes in the order they happened.
pub fn Motion.run(edit self, edit wind: Wind, until: F64) -> List<Strike> {
  var strikes = List<Strike>()
  while wind.seconds < until {
    wind.advance(step_seconds)
    @swing_sail_and_striker(wind)
    @swing_tubes(wind)
    for later in 1..@discs.size {
      for earlier in 0..later { @collide(earlier, later, edit strikes) }
    }
  }

  strikes
}

// The wind pushes mostly on the sail's face, and the sail twirls one way and then the other as its
// cord winds up. That sends the striker round in loops, which is why neighbors tend to sound in
// turn.
fn Motion.swing_sail_and_striker(edit self, wind: Wind) {
  air = wind.blowing()
  winding = (4.0 * (wind.seconds * 0.23).cos()).clamp(-1.0, 1.0)
  @twist += 2.1 * winding * min(air.length() * 4.0, 1.0) * step_seconds
  face = heading(@twist)

  // A gust is rough enough to catch the sail even edge on, so a sweep always gets an answer.
  caught = face * air.dot(face) + wind.gust * 0.6

  sail_pull = pull_back(@sail.offset - @striker_offset(), sail_drop - striker_drop, reach: 160.0)
  cord_pull = pull_back(@striker_offset(), striker_drop, reach: @rig.radius * 0.6)
  share = sail_grams / striker_grams
  @sail.accelerate(sail_pull + caught * push_on_sail, sail_drag)
  @swings[0].accelerate(cord_pull * (1.0 + share) - sail_pull * share, striker_drag)
}

// A tube swings from its hook as if its weight were halfway between its hole and its middle. Eddies
// shake each one at its own rate, and grow fast with the wind, so a strong gust knocks tubes
// together.
fn Motion.swing_tubes(edit self, wind: Wind) {
  steady = wind.blowing()
  for place, tube in @rig.tubes {
    spin = (6.2 + 0.15 * F64(place)) * (if place % 2 == 0 { 1.0 } else { -1.0 })
    eddy = heading(wind.seconds * spin) * (1.1 * steady.dot(steady))
    air = steady + eddy
    edit swing = @swings[place + 1]
    pull = pull_back(swing.offset, (tube.hole + striker_drop) / 2.0, reach: 50.0)
    swing.accelerate(pull + air * (push_on_tube * tube.length / tube.grams), tube_drag)
  }
}

// Bounces two discs apart if they overlap. In a fresh collision each tube of the two sounds, and
// the one that was moving faster is counted first.
fn Motion.collide(edit self, a: Size, b: Size, edit strikes: List<Strike>) {
  between = @discs[b].rest + @swings[b].offset - @discs[a].rest - @swings[a].offset
  gap = between.length() - @discs[a].radius - @discs[b].radius
  normal = between.direction()
  speed = (@swings[a].velocity - @swings[b].velocity).dot(normal)

  if @contacts[b][a].observe(gap, speed) {
    is_a_faster = @swings[a].velocity.length() >= @swings[b].velocity.length()
    for at in if is_a_faster { [a, b] } else { [b, a] } {
      if @discs[at].note is some(note) { strikes.push(Strike { note, speed }) }
    }
  }

  if gap < 0.0 {
    @push_apart(a, b, normal * -gap, normal * ((1.0 + bounce) * max(speed, 0.0)))
  }
}

// The lighter disc takes more of both the move and the change in velocity.
fn Motion.push_apart(edit self, a: Size, b: Size, overlap: Vector, rebound: Vector) {
  share = @discs[b].grams / (@discs[a].grams + @discs[b].grams)
  @swings[a].offset -= overlap * share
  @swings[a].velocity -= rebound * share
  @swings[b].offset += overlap * (1.0 - share)
  @swings[b].velocity += rebound * (1.0 - share)
}
