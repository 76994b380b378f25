import ./chime { Chime }
import ./notes { Scale }
import ./tubes { Metal }
import ./wind { Breeze }

fn pentatonic() -> Rig { Rig(Chime(:major_pentatonic, :aluminum)) }

fn listen(rig: Rig, breeze: Breeze, seconds: F64) -> List<Strike> {
  var motion = Motion(rig), air = Wind { breeze }
  motion.run(edit air, seconds)
}

test "still air is silent, and a brisk breeze plays more than a light one" {
  counts = Breeze.all.map(breeze => listen(pentatonic(), breeze, 30.0).size)
  expect counts[0] == 0 and 10 < counts[1] and 2 * counts[1] < counts[2]
}

test "the strikes are the same however the time is cut into frames" {
  var motion = Motion(pentatonic()), air = Wind { breeze: :brisk }, strikes = List<Strike>()
  for frame in 1..=70 { strikes.extend(motion.run(edit air, F64(frame) / 7.0)) }
  expect strikes == listen(pentatonic(), :brisk, 10.0)
}

// The page's suggestions rest on this. By chance, two strikes in every `count` would be neighbors.
test "a breeze strikes every tube, and a tube's neighbors follow it far more often than by chance" {
  design = Chime(each(Scale.major_pentatonic, Scale.major), each(Metal.all))
  count = design.tubes.size
  places = listen(Rig(design), each(Breeze.light, Breeze.brisk), 120.0)
    .filter_map(strike => design.place_of(strike.note))
  var to_neighbors = 0
  for at in 1..places.size {
    if [1, count - 1].has((places[at] - places[at - 1]).abs()) { to_neighbors += 1 }
  }

  expect Set.of(places).size == count
  expect to_neighbors * count > 3 * places.size
}

test "a striker that's wedged against every tube doesn't chatter in a breeze" {
  wedged = Rig { ..pentatonic(), striker_radius: pentatonic().radius + 10.0 }
  expect listen(wedged, :light, 30.0).is_empty()
}

test "when one tube hits another both sound, the faster first, and the other swings away" {
  (thrown, hit) = each((0, 1), (1, 0))
  rig = pentatonic()
  var motion = Motion(rig), air = Wind { breeze: :still }
  toward = (rig.tubes[hit].hook - rig.tubes[thrown].hook).direction()
  motion.swings[thrown + 1].velocity = toward * 500.0
  expect motion.run(edit air, 0.15).map(strike => strike.note)
    == [rig.tubes[thrown].note, rig.tubes[hit].note]
  expect motion.tube_offset(hit).dot(toward) > 5.0
}

test "a strong gust knocks tubes together, and afterward the chime comes to rest" {
  var motion = Motion(pentatonic()), air = Wind { breeze: :still }
  air.fan(Vector { x: 3.0 })
  strikes = motion.run(edit air, 15.0)

  // Only the two tubes of one collision share a speed.
  expect strikes.any(a => strikes.any(b => a.note != b.note and a.speed == b.speed))
  expect motion.run(edit air, 40.0).is_empty()
  expect motion.sail.offset.length() < 0.1
}

test "an endless gale never flings a part away" {
  var motion = Motion(Rig(Chime(:major, each(Metal.all)))), air = Wind { breeze: :brisk }
  for frame in 1..600 {
    air.fan(Vector { x: 9.0 })
    _ = motion.run(edit air, F64(frame) / 20.0)
    expect motion.sail.offset.length() < 400.0
    expect motion.swings.all(swing => swing.offset.length() < 150.0)
  }
}

test "altering a chime in mid swing doesn't sound its resting contacts again" {
  var motion = Motion(pentatonic()), air = Wind { breeze: :brisk }, strikes = List<Strike>()
  for frame in 1..=2400 {
    motion.refit(pentatonic())
    strikes.extend(motion.run(edit air, F64(frame) / 120.0))
  }

  expect strikes == listen(pentatonic(), :brisk, 20.0)
}

test "a moderate gust strikes within a second and a half, whichever way the sail is facing" {
  var motion = Motion(Rig(Chime(:major_pentatonic, each(Metal.all)))), air = Wind { breeze: :still }
  air.fan(heading(F64(each(0..12)) / 2.0) * 1.5)
  expect not motion.run(edit air, 1.5).is_empty()
}

test "a tube that's shoved into the striker at every step sounds once, until it has come away" {
  rig = pentatonic()
  inward = rig.tubes[5].hook.direction() * -1.0
  var motion = Motion(rig), air = Wind { breeze: :still }, counts = List<Int>()

  // The tube meets the striker 16 mm in.
  for depth in [16.0, 16.0, 15.0, 16.0, 10.0, 16.0, 16.0] {
    motion.swings[0] = Swing {}
    motion.swings[6] = Swing { offset: inward * depth, velocity: inward * 100.0 }
    next_step = air.seconds + step_seconds / 2.0
    counts.push(motion.run(edit air, next_step).size)
  }

  expect counts == [1, 0, 0, 0, 0, 1, 0]
}
