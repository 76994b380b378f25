import ../helpers { pentatonic }
import ./chime { Chime }
import ./notes { Scale }
import ./tubes { Metal }
import ./wind { Breeze }

fn listen(rig: Rig, breeze: Breeze, seconds: F64) -> List<Strike> {
  var motion = Motion(rig), air = Wind { breeze }
  motion.run(edit air, seconds)
}

test "still air is silent, and a brisk breeze plays more than a light one" {
  counts = Breeze.all.map(breeze => listen(Rig(pentatonic()), breeze, 30.0).size)
  expect counts[0] == 0 and 10 < counts[1] and 2 * counts[1] < counts[2]
}

test "the strikes are the same however the time is cut into frames" {
  var motion = Motion(Rig(pentatonic())), air = Wind { breeze: :brisk }, strikes = List<Strike>()
  for frame in 1..=70 { strikes.extend(motion.run(edit air, F64(frame) / 7.0)) }
  expect strikes == listen(Rig(pentatonic()), :brisk, 10.0)
}

// The page's suggestions rest on this. By chance, two strikes in every `count` would be neighbors.
test "a breeze strikes every tube, and a tube's neighbors follow it far more often than by chance" {
  design = Chime(each(Scale.major_pentatonic, Scale.major), each(Metal.all))
  count = design.tubes.size
  places = listen(Rig(design), each(Breeze.light, Breeze.brisk), 120.0)
    .filter_map(strike => design.place_of(strike.note))
  var to_neighbors = 0
  for at in 1..places.size {
    if [1, count - 1].has((places[at] - places[at - 1]).abs()) { to_neighbors += 1 }
  }

  expect Set.of(places).size == count
  expect to_neighbors * count > 3 * places.size
}

test "a striker that's wedged against every tube doesn't chatter in a breeze" {
  rig = Rig(pentatonic())
  wedged = Rig { ..rig, striker_radius: rig.radius + 10.0 }
  expect listen(wedged, :light, 30.0).is_empty()
}

test "when one tube hits another both sound, the faster first, and the other swings away" {
  (thrown, hit) = each((0, 1), (1, 0))
  rig = Rig(pentatonic())
  var motion = Motion(rig), air = Wind { breeze: :still }
  toward = (rig.tubes[hit].hook - rig.tubes[thrown].hook).direction()
  motion.swings[thrown + 1].velocity = toward * 500.0
  expect motion.run(edit air, 0.15).map(strike => strike.note)
    == [rig.tubes[thrown].note, rig.tubes[hit].note]
  expect motion.tube_offset(hit).dot(toward) > 5.0
}

test "a strong gust knocks tubes together, and afterward the chime comes to rest" {
  var motion = Motion(Rig(pentatonic())), air = Wind { breeze: :still }
  air.fan(Vector { x: 3.0 })
  strikes = motion.run(edit air, 15.0)

  // Only the two tubes of one collision share a speed.
  expect strikes.any(a => strikes.any(b => a.note != b.note and a.speed == b.speed))
  expect motion.run(edit air, 40.0).is_empty()
  expect motion.sail.offset.length() < 0.1
}

test "an endless gale never flings a part away" {
  var motion = Motion(Rig(Chime(:major, each(Metal.all)))), air = Wind { breeze: :brisk }
  for frame in 1..600 {
    air.fan(Vector { x: 9.0 })
    _ = motion.run(edit air, F64(frame) / 20.0)
    expect motion.sail.offset.length() < 400.0
    expect motion.swings.all(swing => swing.offset.length() < 150.0)
  }
}

test "a moderate gust strikes within a second and a half, whichever way the sail is facing" {
  var motion = Motion(Rig(Chime(:major_pentatonic, each(Metal.all)))), air = Wind { breeze: :still }
  air.fan(heading(F64(each(0..12)) / 2.0) * 1.5)
  expect not motion.run(edit air, 1.5).is_empty()
}

// Holds the last of six tubes this far in for one step, and returns what sounds. It meets the
// striker 16 mm in.
fn shove(edit motion: Motion, depth: F64) -> List<Note> {
  inward = motion.rig.tubes[5].hook.direction() * -1.0
  motion.swings[0] = Swing {}
  motion.swings[6] = Swing { offset: inward * depth, velocity: inward * 100.0 }
  one_step(edit motion)
}

// Holds the first of six tubes this far toward the second, which it meets at 35 mm.
fn shove_aside(edit motion: Motion, distance: F64) -> List<Note> {
  toward = (motion.rig.tubes[1].hook - motion.rig.tubes[0].hook).direction()
  motion.swings[1] = Swing { offset: toward * distance, velocity: toward * 100.0 }
  motion.swings[2] = Swing {}
  one_step(edit motion)
}

fn one_step(edit motion: Motion) -> List<Note> {
  var air = Wind { breeze: :still }
  motion.run(edit air, step_seconds / 2.0).map(strike => strike.note)
}

test "a tube that's shoved into the striker at every step sounds once, until it has come away" {
  var motion = Motion(Rig(pentatonic())), counts = List<Int>()
  for depth in [16.0, 16.0, 15.0, 16.0, 10.0, 16.0, 16.0] {
    counts.push(shove(edit motion, depth).size)
  }

  expect counts == [1, 0, 0, 0, 0, 1, 0]
}

// Each way to alter the pentatonic chime that leaves six tubes, and the notes that are then on
// three of its hooks.
table Alteration | first: Note | second: Note | last: Note {
  nothing        | 72          | 74           | 84
  metal          | 72          | 74           | 84
  length         | 91          | 74           | 67
  hanging_point  | 72          | 74           | 84
  order          | 84          | 76           | 74
  scale          | 72          | 75           | 84
}

fn altered(alteration: Alteration) -> Rig {
  var design = pentatonic()
  match alteration {
    :nothing => {}
    :metal => design.set_metal(:copper)
    :length => {
      design.recut(72, 91)
      design.recut(84, 67)
    }
    :hanging_point => {
      design.move_cord(72, 20)
      design.move_cord(84, 500)
    }
    :order => design.rehang([84, 76, 72, 81, 79, 74])
    :scale => design = Chime(:minor_pentatonic, :aluminum)
  }

  Rig(design)
}

test "altering a chime in mid swing doesn't sound its resting contacts again" {
  other = altered(each(Alteration.all))
  var motion = Motion(Rig(pentatonic())), air = Wind { breeze: :brisk }, strikes = List<Strike>()
  for frame in 1..=2400 {
    motion.refit(other)
    motion.refit(Rig(pentatonic()))
    strikes.extend(motion.run(edit air, F64(frame) / 120.0))
  }

  expect strikes == listen(Rig(pentatonic()), :brisk, 20.0)
}

test "a tube that's altered against the striker is silent until it comes away, and then has its new note" {
  alteration = each(Alteration.all)
  var motion = Motion(Rig(pentatonic()))
  expect shove(edit motion, 16.0) == [84]
  motion.refit(altered(alteration))
  for depth in [16.0, 15.0, 16.0, 10.0] { expect shove(edit motion, depth).is_empty() }
  expect shove(edit motion, 16.0) == [alteration.last]
}

test "two tubes that are altered while they touch are silent until they part" {
  alteration = each(Alteration.all)
  var motion = Motion(Rig(pentatonic()))
  expect shove_aside(edit motion, 35.0) == [72, 74]
  motion.refit(altered(alteration))
  for distance in [35.0, 34.0, 35.0, 30.0] { expect shove_aside(edit motion, distance).is_empty() }
  expect shove_aside(edit motion, 35.0) == [alteration.first, alteration.second]
}

test "an altered chime swings with its new weights and cords" {
  alteration = each(Alteration.all)
  var motion = Motion(Rig(pentatonic())), air = Wind { breeze: :brisk }
  motion.refit(altered(alteration))
  strikes = motion.run(edit air, 10.0)
  expect strikes == listen(altered(alteration), :brisk, 10.0)
  expect (strikes == listen(Rig(pentatonic()), :brisk, 10.0)) == (alteration == :nothing)
}

test "with more or fewer tubes a swinging chime starts from rest, with nothing touching" {
  var design = Chime(:major, :steel)
  design.rehang(Scale.major.octave(0)[..each(3, 4, 5, 7, 8)])
  var motion = Motion(Rig(pentatonic())), air = Wind { breeze: :brisk }
  expect not motion.run(edit air, 5.0).is_empty()
  motion.refit(Rig(design))
  air.breeze = :still
  expect motion.run(edit air, 10.0).is_empty()
  expect motion.contacts.all(row => row.all(pair => not pair.is_touching))

  air.breeze = :brisk
  expect Set.of(motion.run(edit air, 60.0).map(strike => strike.note)) == Set.of(design.order())
}
