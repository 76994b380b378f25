// The notes that a tube can be cut to, and the scales that they're picked from.

pub const lowest = 67   // G4
pub const highest = 91  // G6

// A pitch is numbered as in MIDI, by semitones, with middle C at 60. A tune can have any pitch.
pub type Pitch = Int

// A pitch that's within a tube's reach.
pub type Note = Int where lowest <= it <= highest

pub fn is_in_reach(pitch: Pitch) -> Bool { lowest <= pitch <= highest }

const letters: List<Text> = ["C", "C♯", "D", "E♭", "E", "F", "F♯", "G", "A♭", "A", "B♭", "B"]

// Every note, from the lowest up.
pub fn all() -> List<Note> {
  var found = List<Note>()
  for note in lowest..=highest { found.push(note) }
  found
}

pub fn name(pitch: Pitch) -> Text { "{letters[pitch.floor_mod(12)]}{pitch.floor_div(12) - 1}" }

pub fn names(pitches: [Pitch]) -> Text { pitches.map(name).join(" ") }

// The names as a sentence lists them.
pub fn listed(pitches: [Pitch]) -> Text { pitches.map(name).join(", ") }

// A key is the note that a scale starts on, in any octave. It's counted in semitones up from C.
pub type Key = Int where 0 <= it <= 11

pub const keys: List<Key> = [0, 1, 2, 3, 4, 5, 6, 7, 8, 9, 10, 11]

pub fn key_name(key: Key) -> Text { letters[key] }

// `semitones` are counted up from the key's note.
pub table Scale    | label: Str         | semitones: [Int] {
  major_pentatonic | "Major pentatonic" | [0, 2, 4, 7, 9]
  minor_pentatonic | "Minor pentatonic" | [0, 3, 5, 7, 10]
  hirajoshi        | "Hirajōshi"        | [0, 2, 3, 7, 8]
  blues            | "Blues"            | [0, 3, 5, 6, 7, 10]
  whole_tone       | "Whole tone"       | [0, 2, 4, 6, 8, 10]
  major            | "Major"            | [0, 2, 4, 5, 7, 9, 11]
  dorian           | "Dorian"           | [0, 2, 3, 5, 7, 9, 10]
}

pub fn Scale.has(self, key: Key, note: Note) -> Bool { @semitones.has((note - key) % 12) }

// One octave up from the lowest tube of the key's name, which is what a new chime is hung with.
pub fn Scale.octave(self, key: Key) -> List<Note> {
  start = lowest + (key - lowest).floor_mod(12)
  all().filter(note => start <= note <= start + 12 and @has(key, note))
}
