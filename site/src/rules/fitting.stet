// Finds the shift at which a tune best fits the tubes that are hung.
import ./notes { Note }
import ./tune { Sheet, Shift, max_shift }

// A tune is `settled` if no other shift does better, and `unreachable` if none puts every note
// within reach.
pub type Fit = settled | offer(Shift) | unreachable

// These don't come from the code, so that a slip in its counting can't change what's proved.
spec fn fits(sheet: Sheet, shift: Shift, hung: [Note]) -> Bool {
  every pitch in sheet.tune(shift, hung).notes { 67 <= pitch <= 91 }
}

spec fn tubeless(sheet: Sheet, shift: Shift, hung: [Note]) -> Int {
  range_list(67, 92).count(note => sheet.tune(shift, hung).notes.has(note) and not hung.has(note))
}

// Ties go to whole octaves, then to the shift nearest zero, then upward.
spec fn wins_tie(a: Shift, b: Shift) -> Bool {
  if (a % 12 == 0) != (b % 12 == 0) { return a % 12 == 0 }
  if a.abs() != b.abs() { a.abs() < b.abs() } else { a >= b }
}

pub fn fit(sheet: Sheet, present: Shift, hung: [Note]) -> Fit {
  // If any note has an octave, an offer leaves every two notes as far apart as with no shift.
  claim if result is :offer(offered) and sheet.written.any(note => note.octave is not none) {
    every i, a in sheet.tune(0, hung).notes {
      every j, b in sheet.tune(0, hung).notes {
        sheet.tune(offered, hung).notes[i] - sheet.tune(offered, hung).notes[j] == a - b
      }
    }
  }

  // An offered shift is within reach, and no other that is leaves fewer notes without a tube.
  claim if result is :offer(offered) {
    fits(sheet, offered, hung) and every other: Shift {
      if fits(sheet, other, hung) {
        tubeless(sheet, offered, hung) <= tubeless(sheet, other, hung)
      }
    }
  }

  claim if result is :offer(offered) {
    every other: Shift {
      if fits(sheet, other, hung)
          and tubeless(sheet, offered, hung) == tubeless(sheet, other, hung) {
        wins_tie(offered, other)
      }
    }
  }

  // There's an offer just when it would help, so taking one never leads to another.
  claim (result is :unreachable) == every other: Shift { not fits(sheet, other, hung) }
  claim (result is :settled)
    == (fits(sheet, present, hung) and every other: Shift {
      if fits(sheet, other, hung) {
        tubeless(sheet, present, hung) <= tubeless(sheet, other, hung)
      }
    })

  best = best_trial(sheet, hung) else return :unreachable
  if try_shift(sheet, present, hung) is some(now) and now.missing <= best.missing {
    return :settled
  }

  :offer(best.shift)
}

// A shift that puts every note within reach, and how many different notes it leaves with no tube.
data Trial { shift: Shift, missing: Int }

fn try_shift(sheet: Sheet, shift: Shift, hung: [Note]) -> Trial? {
  claim (result is not none) == fits(sheet, shift, hung)
  claim if result is some(trial) {
    trial.shift == shift and trial.missing == tubeless(sheet, shift, hung)
  }

  moved = sheet.tune(shift, hung)
  if not moved.is_in_reach() { return none }
  Trial { shift, missing: moved.missing_from(hung).size }
}

// The lowest is best.
fn Trial.rank(self) -> (Int, Bool, Int, Bool) {
  (@missing, @shift % 12 != 0, @shift.abs(), @shift < 0)
}

// Whether this is the best of the shifts below `end`, or none if none of them fits.
spec fn leads(best: Trial?, end: Int, sheet: Sheet, hung: [Note]) -> Bool {
  leader = best else return every other in -36..end { not fits(sheet, other, hung) }
  fits(sheet, leader.shift, hung)
    and leader.missing == tubeless(sheet, leader.shift, hung)
    and every other in -36..end {
      not fits(sheet, other, hung)
        or leader.missing < tubeless(sheet, other, hung)
        or (leader.missing == tubeless(sheet, other, hung) and wins_tie(leader.shift, other))
    }
}

fn best_trial(sheet: Sheet, hung: [Note]) -> Trial? {
  claim leads(result, 37, sheet, hung)

  var best: Trial? = none
  for shift in -max_shift..=max_shift {
    // It's the best of the shifts that have been tried so far.
    invariant leads(best, shift, sheet, hung)

    trial = try_shift(sheet, shift, hung) else continue
    if best is some(leader) and leader.rank() < trial.rank() { continue }
    best = trial
  }

  best
}
