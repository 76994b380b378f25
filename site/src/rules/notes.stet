// The notes that a tube can be cut to, and the scales that they're picked from.

pub const lowest = 67   // G4
pub const highest = 91  // G6

// A note is numbered as in MIDI, by semitones, with middle C at 60.
pub type Note = Int where lowest <= it <= highest

const letters: List<Text> = ["C", "C♯", "D", "E♭", "E", "F", "F♯", "G", "A♭", "A", "B♭", "B"]

// Every note, from the lowest up.
pub fn all() -> List<Note> {
  var found = List<Note>()
  for note in lowest..=highest { found.push(note) }
  found
}

pub fn name(note: Note) -> Text { "{letters[note % 12]}{note / 12 - 1}" }

pub fn names(notes: [Note]) -> Text { notes.map(name).join(" ") }

// Every scale starts on C, and `semitones` are counted up from there.
pub table Scale    | label: Str         | semitones: [Int] {
  major_pentatonic | "Major pentatonic" | [0, 2, 4, 7, 9]
  minor_pentatonic | "Minor pentatonic" | [0, 3, 5, 7, 10]
  hirajoshi        | "Hirajōshi"        | [0, 2, 3, 7, 8]
  blues            | "Blues"            | [0, 3, 5, 6, 7, 10]
  whole_tone       | "Whole tone"       | [0, 2, 4, 6, 8, 10]
  major            | "Major"            | [0, 2, 4, 5, 7, 9, 11]
  dorian           | "Dorian"           | [0, 2, 3, 5, 7, 9, 10]
}

pub fn Scale.has(self, note: Note) -> Bool { @semitones.has(note % 12) }

// The scale from C5 up to C6, which is what a new chime is hung with.
pub fn Scale.octave(self) -> List<Note> { all().filter(note => 72 <= note <= 84 and @has(note)) }
