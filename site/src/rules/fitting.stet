// Finds the shift at which a tune best fits the tubes that are hung.
import ./notes { Note }
import ./sheet { Sheet }
import ./tune { Shift, Tune, max_shift }

// A tune is `settled` if there's nothing better to offer, and `unreachable` if no shift puts every
// note within reach. It `needs_octaves` if it's out of reach, and only a shift that changes its
// melody would bring it within.
pub type Fit = settled | offer(Shift) | needs_octaves | unreachable

// These don't come from the code, so that a slip in its counting can't change what's proved.
spec fn is_within_reach(sheet: Sheet, shift: Shift, hung: [Note]) -> Bool {
  every pitch in Tune.of(sheet, shift, hung).notes { 67 <= pitch <= 91 }
}

// Where only some notes have octaves, a shift has to move every note by just that much.
spec fn is_faithful(sheet: Sheet, shift: Shift, hung: [Note]) -> Bool {
  sheet.written.all(note => note.octave is none)
    or sheet.written.all(note => note.octave is not none)
    or every at in 0..sheet.written.size {
      Tune.of(sheet, shift, hung).notes[at] == Tune.of(sheet, 0, hung).notes[at] + shift
    }
}

spec fn may_offer(sheet: Sheet, shift: Shift, hung: [Note]) -> Bool {
  is_within_reach(sheet, shift, hung) and is_faithful(sheet, shift, hung)
}

spec fn tubeless(sheet: Sheet, shift: Shift, hung: [Note]) -> Int {
  range_list(67, 92)
    .count(note => Tune.of(sheet, shift, hung).notes.has(note) and not hung.has(note))
}

// Ties go to whole octaves, then to the shift nearest zero, then upward.
spec fn wins_tie(a: Shift, b: Shift) -> Bool {
  if (a % 12 == 0) != (b % 12 == 0) { return a % 12 == 0 }
  if a.abs() != b.abs() { a.abs() < b.abs() } else { a >= b }
}

pub fn fit(sheet: Sheet, present: Shift, hung: [Note]) -> Fit {
  // If any note has an octave, an offer leaves every two notes as far apart as with no shift.
  claim if result is :offer(offered) and sheet.written.any(note => note.octave is not none) {
    every i, a in Tune.of(sheet, 0, hung).notes {
      every j, b in Tune.of(sheet, 0, hung).notes {
        Tune.of(sheet, offered, hung).notes[i] - Tune.of(sheet, offered, hung).notes[j] == a - b
      }
    }
  }

  // An offered shift is within reach, and no other that may be offered leaves fewer notes without a
  // tube.
  claim if result is :offer(offered) {
    may_offer(sheet, offered, hung) and every other: Shift {
      if may_offer(sheet, other, hung) {
        tubeless(sheet, offered, hung) <= tubeless(sheet, other, hung)
      }
    }
  }

  claim if result is :offer(offered) {
    every other: Shift {
      if may_offer(sheet, other, hung)
          and tubeless(sheet, offered, hung) == tubeless(sheet, other, hung) {
        wins_tie(offered, other)
      }
    }
  }

  // There's an offer just when it would help, so taking one never leads to another.
  claim (result is :unreachable) == every other: Shift { not is_within_reach(sheet, other, hung) }
  claim (result is :needs_octaves or result is :unreachable)
    == (not is_within_reach(sheet, present, hung)
      and every other: Shift { not may_offer(sheet, other, hung) })
  claim (result is :settled)
    == (is_within_reach(sheet, present, hung) and every other: Shift {
      if may_offer(sheet, other, hung) {
        tubeless(sheet, present, hung) <= tubeless(sheet, other, hung)
      }
    })

  match (try_shift(sheet, present, hung), best_trial(sheet, hung)) {
    (some(now), some(best)) => if best.missing < now.missing {
      :offer(best.shift)
    } else {
      :settled
    }
    (some(_), none) => :settled
    (none, some(best)) => :offer(best.shift)
    (none, none) => if is_reachable(sheet, hung) { :needs_octaves } else { :unreachable }
  }
}

fn is_reachable(sheet: Sheet, hung: [Note]) -> Bool {
  claim result == any shift: Shift { is_within_reach(sheet, shift, hung) }

  for shift in -max_shift..=max_shift {
    invariant every other in -36..shift { not is_within_reach(sheet, other, hung) }

    if try_shift(sheet, shift, hung) is not none { return true }
  }

  false
}

// A shift that puts every note within reach, and how many different notes it leaves with no tube.
data Trial { shift: Shift, missing: Int }

fn try_shift(sheet: Sheet, shift: Shift, hung: [Note]) -> Trial? {
  claim (result is not none) == is_within_reach(sheet, shift, hung)
  claim if result is some(trial) {
    trial.shift == shift and trial.missing == tubeless(sheet, shift, hung)
  }

  moved = Tune.of(sheet, shift, hung)
  if not moved.is_in_reach() { return none }
  Trial { shift, missing: moved.missing_from(hung).size }
}

// A note with no octave finds its tube afresh at each shift, and may jump an octave against the
// others. That's only allowed in a tune with no octaves at all.
fn Trial.is_faithful(self, sheet: Sheet, hung: [Note]) -> Bool {
  claim result == is_faithful(sheet, @shift, hung)

  if sheet.written.all(note => note.octave is none) { return true }
  Tune.of(sheet, @shift, hung).notes == Tune.of(sheet, 0, hung).notes.map(pitch => pitch + @shift)
}

// The lowest is best.
fn Trial.rank(self) -> (Int, Bool, Int, Bool) {
  (@missing, @shift % 12 != 0, @shift.abs(), @shift < 0)
}

// Whether this is the best of the shifts below `end`, or none if none of them may be offered.
spec fn leads(best: Trial?, end: Int, sheet: Sheet, hung: [Note]) -> Bool {
  leader = best else return every other in -36..end { not may_offer(sheet, other, hung) }
  may_offer(sheet, leader.shift, hung)
    and leader.missing == tubeless(sheet, leader.shift, hung)
    and every other in -36..end {
      not may_offer(sheet, other, hung)
        or leader.missing < tubeless(sheet, other, hung)
        or (leader.missing == tubeless(sheet, other, hung) and wins_tie(leader.shift, other))
    }
}

fn best_trial(sheet: Sheet, hung: [Note]) -> Trial? {
  claim leads(result, 37, sheet, hung)

  var best: Trial? = none
  for shift in -max_shift..=max_shift {
    // It's the best of the shifts that have been tried so far.
    invariant leads(best, shift, sheet, hung)

    trial = try_shift(sheet, shift, hung) else continue
    if best is some(leader) and leader.rank() < trial.rank() { continue }
    if trial.is_faithful(sheet, hung) { best = trial }
  }

  best
}
