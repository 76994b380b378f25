// Reads a typed tune, and matches its notes to a chime's tubes.
import ./chime { max_tubes }
import ./notes { Note, Pitch }

pub const max_shift = 36

// How many semitones up a whole tune is moved.
pub type Shift = Int where -max_shift <= it <= max_shift

// Only the words that end within this many characters are read.
pub const max_characters = 400

// A tune as it was typed. `skipped` has the words that weren't notes, and it `is_too_long` if any
// were left out for ending past the limit.
pub data Sheet { written: List<Written>, skipped: List<Text>, is_too_long: Bool }

// A note as it was typed. `semitone` counts up from C, and C♭ is -1.
pub data Written { semitone: Int, octave: Int? }
  where -1 <= semitone <= 12 and 0 <= (octave else 0) <= 9

// A tune once it's been shifted, and matched to some tubes.
pub data Tune { notes: List<Pitch> }

table semitone_of(letter: u8) -> Int? {
  'C' or 'c' => 0
  'D' or 'd' => 2
  'E' or 'e' => 4
  'F' or 'f' => 5
  'G' or 'g' => 7
  'A' or 'a' => 9
  'B' or 'b' => 11
  else       => none
}

const accidentals: List<(Text, Int)> = [("#", 1), ("♯", 1), ("b", -1), ("♭", -1)]
const separators: List<Text> = [",", ".", ";", "|", "/", "-", "–", "→", "\u{a0}"]

// Returns how far the sharp or flat that begins the text moves a note, and the text after it.
fn read_accidental(text: [u8]) -> (Int, [u8]) {
  for (sign, shift) in accidentals {
    if text.strip_prefix(sign) is some(rest) { return (shift, rest) }
  }

  (0, text)
}

// Reads a word such as "E", "Bb4" or "EDC".
fn read_word(word: [u8]) -> List<Written>? {
  var found = List<Written>(), rest = word, follows_flat = false, follows_octave = false
  while rest.first() is some(letter) {
    natural = try semitone_of(letter)
    (shift, after) = read_accidental(rest[1..])
    octave = after.first()?.to_digit(10).map(digit => Int(digit))

    // The last b of "Bbb" or "E5b" is likelier to be a misplaced flat than a note.
    if letter == 'b' and (follows_flat or (follows_octave and octave is none)) { return none }

    found.push(Written { semitone: natural + shift, octave })
    follows_octave = octave is not none
    follows_flat = shift < 0 and not follows_octave
    rest = if octave is none { after } else { after[1..] }
  }

  found
}

// It's none if there's no octave.
fn Written.exact(self, shift: Shift) -> Pitch? { 12 * ((try @octave) + 1) + @semitone + shift }

// A note that isn't exact means the lowest hung tube of that name, or else the one in the fifth
// octave. The tubes that the tune has `asked_for` by their octaves may be about to be hung, which
// mustn't change it. So of those, the fifth octave's always counts, and the others never do.
fn Written.note(self, shift: Shift, hung: [Note], asked_for: [Pitch]) -> Pitch {
  if @exact(shift) is some(note) { return note }

  semitone = (@semitone + shift).floor_mod(12)
  usual: Note = 72 + semitone
  lowest = hung.filter(note => note % 12 == semitone and not asked_for.has(note)).min() else usual
  if asked_for.has(usual) { min(lowest, usual) } else { lowest }
}

// The tune is read again after a suggestion is taken, and each note has to mean what it did.
pub proof fn ignores_hanging_order(
  written: Written,
  shift: Shift,
  hung: [Note],
  rehung: [Note],
  asked_for: [Pitch],
) {
  require is_permutation(hung, rehung)
  claim written.note(shift, hung, asked_for) == written.note(shift, rehung, asked_for)
}

// Where to cut the text so that just the words that end within the limit are left.
fn end_of_reading(text: Str) -> Int {
  // It takes one more character to tell whether a word ends right at the limit.
  head = text.first_chars(max_characters + 1)
  if head.char_count() <= max_characters { return text.size }
  head.bytes.find_last_where(byte => byte.is_space()) else 0
}

pub fn Sheet.read(text: Str) -> Sheet {
  // Each separator is one character, so this doesn't move any word against the limit.
  var spaced: Text = text
  for separator in separators { spaced = spaced.replace(separator, " ") }

  end = end_of_reading(spaced)
  var written = List<Written>(), skipped = List<Text>()
  for word in spaced[..end].words() {
    if read_word(word) is some(found) { written.extend(found) } else { skipped.push(word) }
  }

  Sheet { written, skipped, is_too_long: not spaced[end..].trim().is_empty() }
}

// What the sheet means on these tubes, once it's been moved up by `shift` semitones.
pub fn Sheet.tune(self, shift: Shift, hung: [Note]) -> Tune {
  claim result.notes.size == @written.size

  // A note with an octave is that pitch plus the shift. Any other is a tube of the shifted name.
  claim every at, note in @written {
    match note.octave {
      some(octave) => result.notes[at] == 60 + 12 * (octave - 4) + note.semitone + shift
      none => 67 <= result.notes[at] <= 91 and (result.notes[at] - note.semitone - shift) % 12 == 0
    }
  }

  asked_for = @written.filter_map(it => it.exact(shift))
  Tune { notes: @written.map(it => it.note(shift, hung, asked_for)) }
}

// The tune keeps its shape: two notes with octaves are as far apart at any shift, on any tubes.
pub proof fn keeps_its_shape(sheet: Sheet, from: Shift, to: Shift, hung: [Note], rehung: [Note]) {
  spec earlier = sheet.tune(from, hung).notes
  spec moved = sheet.tune(to, rehung).notes
  claim every i, a in sheet.written {
    every j, b in sheet.written {
      a.octave is none or b.octave is none or moved[i] - moved[j] == earlier[i] - earlier[j]
    }
  }
}

// The tune's notes that no tube can be cut to, once each, from the lowest up.
pub fn Tune.out_of_reach(self) -> List<Pitch> {
  Set.of(@notes.filter(pitch => not notes.is_in_reach(pitch))).keys().sorted()
}

pub fn Tune.is_in_reach(self) -> Bool { @notes.all(notes.is_in_reach) }

// The tune's notes that are within reach and have no tube, once each, from the lowest up.
pub fn Tune.missing_from(self, hung: [Note]) -> List<Note> {
  notes.all().filter(note => @notes.has(note) and not hung.has(note))
}

// The hanging order with the missing notes added. Tubes that the tune doesn't use make way if they
// have to. It's none if the tune has more notes than a chime can, or one that's out of reach.
pub fn Tune.completed(self, hung: [Note]) -> List<Note>? {
  if not @is_in_reach() { return none }

  var order: List<Note> = hung + @missing_from(hung)
  while order.size > max_tubes {
    _ = order.remove(try order.find_last_where(note => not @notes.has(note)))
  }

  order
}

pub table Song  | title: Str      | text: Str {
  amazing_grace | "Amazing Grace" | "G4 C5 E5 C5 E5 D5 C5 A4 G4 G4 C5 E5 C5 E5 D5 G5"
  westminster   | "Westminster"   | "E5 C5 D5 G4 G4 D5 E5 C5 E5 D5 C5 G4 G4 D5 E5 C5"
  susanna       | "Oh! Susanna"   | "C5 D5 E5 G5 G5 A5 G5 E5 C5 D5 E5 E5 D5 C5 D5"
}
