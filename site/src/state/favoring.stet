// The tune that the chime should favor, and whether to keep semitones apart. Each is kept in the
// browser by itself, and Undo leaves both alone.
import storage
import ../rules/draft { Draft }
import ../rules/tune { Shift }

live saved_draft =
  storage.slot("tune", Draft(""), from_text: draft.from_saved, to_text: draft.to_saved)

live saved_choice = storage.slot("semitones-apart", false)

pub live text = @saved_draft.value.text
pub live shift = @saved_draft.value.shift
pub live keeps_apart = @saved_choice.value

// A tab that was asleep hasn't heard what the others saved.
pub fn read_again() { @saved_draft.read_again() }

pub fn retype(typed: Str) { @saved_draft.change(it => it.retype(typed)) }

// Starts over with this text, and no shift.
pub fn replace_tune(typed: Str) { @saved_draft.set(Draft(typed)) }

pub fn set_shift(chosen: Shift) { @saved_draft.change(it => it.set_shift(chosen)) }

pub fn shift_by(semitones: Int) {
  @saved_draft.change(it => it.set_shift(it.shift + semitones))
}

pub fn set_keeps_apart(is_ticked: Bool) { @saved_choice.set(is_ticked) }
