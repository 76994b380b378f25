// Reads a typed tune, and matches its notes to a chime's tubes.
import ./chime { max_tubes }
import ./notes { Note }

// `skipped` has the words that weren't notes.
pub data Tune { notes: List<Note> = [], skipped: List<Text> = [] }

// A note as it was typed. `semitone` counts up from C, and C♭ is -1.
data Written { semitone: Int, octave: Int? }

table semitone_of(letter: u8) -> Int? {
  'C' or 'c' => 0
  'D' or 'd' => 2
  'E' or 'e' => 4
  'F' or 'f' => 5
  'G' or 'g' => 7
  'A' or 'a' => 9
  'B' or 'b' => 11
  else       => none
}

const accidentals: List<(Text, Int)> = [("#", 1), ("♯", 1), ("b", -1), ("♭", -1)]
const separators: List<Text> = [",", ".", ";", "|", "/", "-", "–", "→", "\u{a0}"]

// Returns how far the sharp or flat that begins the text moves a note, and the text after it.
fn read_accidental(text: [u8]) -> (Int, [u8]) {
  for (sign, shift) in accidentals {
    if text.strip_prefix(sign) is some(rest) { return (shift, rest) }
  }

  (0, text)
}

// Reads a word such as "E", "Bb4" or "EDC".
fn read_word(word: [u8]) -> List<Written>? {
  var found = List<Written>(), rest = word
  while rest.first() is some(letter) {
    natural = try semitone_of(letter)
    (shift, after) = read_accidental(rest[1..])
    octave = after.first()?.to_digit(10).map(digit => Int(digit))
    found.push(Written { semitone: natural + shift, octave })
    rest = if octave is none { after } else { after[1..] }
  }

  found
}

// A note with no octave, or with one that no tube can be cut to, means the lowest hung tube of that
// name. If there's none, it's in the fifth octave.
fn Written.note(self, hung: [Note]) -> Note {
  if @octave is some(octave) and Note.of(12 * (octave + 1) + @semitone) is some(note) {
    return note
  }

  semitone = @semitone.floor_mod(12)
  hung.filter(note => note % 12 == semitone).min() else (72 + semitone)
}

// The tune is read again after a suggestion is taken, and each note has to mean what it did.
pub proof fn ignores_hanging_order(semitone: Int, octave: Int?, hung: [Note], rehung: [Note]) {
  require -1 <= semitone <= 12, 0 <= (octave else 0) <= 9
  require is_permutation(hung, rehung)
  claim Written { semitone, octave }.note(hung) == Written { semitone, octave }.note(rehung)
}

pub fn Tune.read(text: Str, hung: [Note]) -> Tune {
  var spaced: Text = text
  for separator in separators { spaced = spaced.replace(separator, " ") }

  var tune = Tune {}
  for word in spaced.words() {
    if read_word(word) is some(written) {
      tune.notes.extend(written.map(it => it.note(hung)))
    } else {
      tune.skipped.push(word)
    }
  }

  tune
}

// The tune's notes that have no tube, once each, from the lowest up.
pub fn Tune.missing_from(self, hung: [Note]) -> List<Note> {
  notes.all().filter(note => @notes.has(note) and not hung.has(note))
}

// The hanging order with the missing notes added. Tubes that the tune doesn't use make way if they
// have to. It's none if the tune has more notes than a chime can.
pub fn Tune.completed(self, hung: [Note]) -> List<Note>? {
  var order: List<Note> = hung + @missing_from(hung)
  while order.size > max_tubes {
    _ = order.remove(try order.find_last_where(note => not @notes.has(note)))
  }

  order
}

pub table Song  | title: Str      | text: Str {
  amazing_grace | "Amazing Grace" | "G4 C5 E C5 E D C5 A4 G4 G4 C5 E C5 E D G5"
  westminster   | "Westminster"   | "E C D G4 G4 D E C E D C G4 G4 D E C"
  susanna       | "Oh! Susanna"   | "C D E G G A G E C D E E D C D"
}
