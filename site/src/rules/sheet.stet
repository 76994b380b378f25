// Reads typed text as notes, with no thought of any tubes.

// Only the words that end within this many characters are read.
pub const max_characters = 400

// A tune as it was typed. `skipped` has the words that weren't notes, and it `is_too_long` if any
// were left out for ending past the limit.
pub data Sheet { written: List<Written>, skipped: List<Text>, is_too_long: Bool }

// A note as it was typed. `semitone` counts up from C, and C♭ is -1.
pub data Written { semitone: Int, octave: Int? }
  where -1 <= semitone <= 12 and 0 <= (octave else 0) <= 9

table semitone_of(letter: u8) -> Int? {
  'C' or 'c' => 0
  'D' or 'd' => 2
  'E' or 'e' => 4
  'F' or 'f' => 5
  'G' or 'g' => 7
  'A' or 'a' => 9
  'B' or 'b' => 11
  else       => none
}

const accidentals: List<(Text, Int)> = [("#", 1), ("♯", 1), ("b", -1), ("♭", -1)]
const separators: List<Text> = [",", ".", ";", "|", "/", "-", "–", "→", "\u{a0}"]

// Returns how far the sharp or flat that begins the text moves a note, and the text after it.
fn read_accidental(text: [u8]) -> (Int, [u8]) {
  for (sign, shift) in accidentals {
    if text.strip_prefix(sign) is some(rest) { return (shift, rest) }
  }

  (0, text)
}

// Reads a word such as "E", "Bb4" or "EDC".
fn read_word(word: [u8]) -> List<Written>? {
  var found = List<Written>(), rest = word, follows_flat = false, follows_octave = false
  while rest.first() is some(letter) {
    natural = try semitone_of(letter)
    (shift, after) = read_accidental(rest[1..])
    octave = after.first()?.to_digit(10).map(digit => Int(digit))

    // The last b of "Bbb" or "E5b" is likelier to be a misplaced flat than a note.
    if letter == 'b' and (follows_flat or (follows_octave and octave is none)) { return none }

    found.push(Written { semitone: natural + shift, octave })
    follows_octave = octave is not none
    follows_flat = shift < 0 and not follows_octave
    rest = if octave is none { after } else { after[1..] }
  }

  found
}

// Where to cut the text so that just the words that end within the limit are left.
fn end_of_reading(text: Str) -> Int {
  // It takes one more character to tell whether a word ends right at the limit.
  head = text.first_chars(max_characters + 1)
  if head.char_count() <= max_characters { return text.size }
  head.bytes.find_last_where(byte => byte.is_space()) else 0
}

pub fn Sheet.read(text: Str) -> Sheet {
  // Each separator is one character, so this doesn't move any word against the limit.
  var spaced: Text = text
  for separator in separators { spaced = spaced.replace(separator, " ") }

  end = end_of_reading(spaced)
  var written = List<Written>(), skipped = List<Text>()
  for word in spaced[..end].words() {
    if read_word(word) is some(found) { written.extend(found) } else { skipped.push(word) }
  }

  Sheet { written, skipped, is_too_long: not spaced[end..].trim().is_empty() }
}
