// Matches a typed tune's notes to a chime's tubes.
import ./chime { max_tubes }
import ./notes { Note, Pitch }
import ./sheet { Sheet, Written }

pub const max_shift = 36

// How many semitones up a whole tune is moved.
pub type Shift = Int where -max_shift <= it <= max_shift

// A tune once it's been shifted, and matched to some tubes.
pub data Tune { notes: List<Pitch> }

// The pitch that a note with an octave has once it's shifted, or none if it has no octave.
fn exact_pitch(written: Written, shift: Shift) -> Pitch? {
  12 * ((try written.octave) + 1) + written.semitone + shift
}

// A note with no octave means the lowest hung tube of that name, or else the one in the fifth
// octave. The tubes that the tune has `asked_for` by their octaves may be about to be hung, which
// mustn't change it. So of those, the fifth octave's always counts, and the others never do.
fn pitch_of(written: Written, shift: Shift, hung: [Note], asked_for: [Pitch]) -> Pitch {
  if exact_pitch(written, shift) is some(note) { return note }

  semitone = (written.semitone + shift).floor_mod(12)
  usual: Note = 72 + semitone
  lowest = hung.filter(note => note % 12 == semitone and not asked_for.has(note)).min() else usual
  if asked_for.has(usual) { min(lowest, usual) } else { lowest }
}

// The tune is read again after a suggestion is taken, and each note has to mean what it did.
pub proof fn ignores_hanging_order(
  written: Written,
  shift: Shift,
  hung: [Note],
  rehung: [Note],
  asked_for: [Pitch],
) {
  require is_permutation(hung, rehung)
  claim pitch_of(written, shift, hung, asked_for) == pitch_of(written, shift, rehung, asked_for)
}

// What the sheet means on these tubes, once it's been moved up by `shift` semitones.
pub fn Tune.of(sheet: Sheet, shift: Shift, hung: [Note]) -> Tune {
  claim result.notes.size == sheet.written.size

  // A note with an octave is that pitch plus the shift. Any other is a tube of the shifted name.
  claim every at, note in sheet.written {
    match note.octave {
      some(octave) => result.notes[at] == 60 + 12 * (octave - 4) + note.semitone + shift
      none => 67 <= result.notes[at] <= 91 and (result.notes[at] - note.semitone - shift) % 12 == 0
    }
  }

  asked_for = sheet.written.filter_map(it => exact_pitch(it, shift))
  Tune { notes: sheet.written.map(it => pitch_of(it, shift, hung, asked_for)) }
}

// The tune keeps its shape: two notes with octaves are as far apart at any shift, on any tubes.
pub proof fn keeps_its_shape(sheet: Sheet, from: Shift, to: Shift, hung: [Note], rehung: [Note]) {
  spec earlier = Tune.of(sheet, from, hung).notes
  spec moved = Tune.of(sheet, to, rehung).notes
  claim every i, a in sheet.written {
    every j, b in sheet.written {
      a.octave is none or b.octave is none or moved[i] - moved[j] == earlier[i] - earlier[j]
    }
  }
}

// The tune's notes that no tube can be cut to, once each, from the lowest up.
pub fn Tune.out_of_reach(self) -> List<Pitch> {
  Set.of(@notes.filter(pitch => not notes.is_in_reach(pitch))).keys().sorted()
}

pub fn Tune.is_in_reach(self) -> Bool { @notes.all(notes.is_in_reach) }

// The tune's notes that are within reach and have no tube, once each, from the lowest up.
pub fn Tune.missing_from(self, hung: [Note]) -> List<Note> {
  notes.all().filter(note => @notes.has(note) and not hung.has(note))
}

// The hanging order with the missing notes added. Tubes that the tune doesn't use make way if they
// have to. It's none if the tune has more notes than a chime can, or one that's out of reach.
pub fn Tune.completed(self, hung: [Note]) -> List<Note>? {
  if not @is_in_reach() { return none }

  var order: List<Note> = hung + @missing_from(hung)
  while order.size > max_tubes {
    _ = order.remove(try order.find_last_where(note => not @notes.has(note)))
  }

  order
}
