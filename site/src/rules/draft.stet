// The tune that someone is working on: what they typed, and how far they've moved it.
import json { Json }
import ./tune { Shift }

pub type Draft { pub readonly text: Text, pub readonly shift: Shift }
pub Draft is Json

pub fn Draft.new(text: Str) -> Draft { Draft { text, shift: 0 } }

pub fn Draft.retype(edit self, text: Str) {
  @text = text
  if text.is_blank() { @shift = 0 }
}

// Does nothing if the shift is too far, or there's no text to move.
pub fn Draft.set_shift(edit self, shift: Int) {
  claim @text == old @text
  claim @shift == if -36 <= shift <= 36 and not @text.is_blank() { shift } else { old @shift }

  if Shift.of(shift) is some(allowed) and not @text.is_blank() { @shift = allowed }
}

// A tune with no shift is saved as its text alone, as every tune was before there were shifts.
pub fn to_saved(draft: Draft) -> Text {
  if draft.shift == 0 { json.encode(draft.text) } else { json.encode(draft) }
}

pub fn from_saved(saved: Str) -> Draft? {
  if json.try_decode<Text>(saved) is some(text) { return Draft(text) }
  json.try_decode<Draft>(saved)
}
