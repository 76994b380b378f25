import ../helpers { c6_first, tune_of }
import ./chime { Chime }
import ./notes { Scale }

test "a letter alone is the lowest tube of that name, and one that's out of reach stays there" {
  expect tune_of("C G C2 G9", [84, 79, 67]).notes == [84, 67, 36, 127]
}

test "a note that's out of reach is listed apart from the missing ones, and stops them being hung" {
  tune = tune_of("Ab6 G6 G4 F#4 Gb4", c6_first)
  expect notes.names(tune.out_of_reach()) == "F♯4 A♭6"
  expect notes.names(tune.missing_from(c6_first)) == "G4 G6"
  expect tune.completed(c6_first) is none
}

test "a letter alone isn't a high or low tube that the tune gives an octave" {
  expect tune_of("G G4 C C6", [67, 79, 84]).notes == [79, 67, 72, 84]
  expect tune_of("G G5 C C5", [67, 79, 72, 84]).notes == [67, 79, 72, 72]
}

test "any text means the same, whatever order the tubes hang in" (
  text: Text,
  hung: List<Note>,
  shift: Shift,
) {
  sheet = Sheet.read("{text} C G A")
  expect Tune.of(sheet, shift, hung) == Tune.of(sheet, shift, hung.sorted())
}

test "missing notes are added, and unused tubes make way only when there's no room" {
  expect tune_of("B F C F", c6_first).completed(c6_first) == some(c6_first + [77, 83])
  expect tune_of("A F B G4", c6_first).completed(c6_first).map(order => notes.names(order))
    == "C6 C5 D5 E5 A5 G4 F5 B5"
  expect tune_of("C C# D Eb E F F# G A", c6_first).completed(c6_first) is none
}

test "any tune of up to eight notes can have what's missing hung" (
  scale: Scale,
  melody: List<Note>,
) {
  var design = Chime(scale, :brass)
  completed = Tune { notes: melody }.completed(design.order())
  expect (completed is none) == (Set.of(melody).size > 8)
  order = completed else return
  design.rehang(order)
  expect design.order() == order and melody.all(note => design.has(note))
}

// With so few names, a tune often has one of them both with an octave and without.
type Letter = c | g | b
type Octave = Int where 3 <= it <= 6

test "any typed tune means the same once what's missing has been hung" (
  words: List<(Letter, Octave?)>,
  tubes: List<Note>,
  moved: Shift,
) {
  shift = each(0, moved)
  text = words.map(((letter, octave)) => letter.name + (octave.map(it => "{it}") else "")).join(" ")
  var design = Chime(:whole_tone, :brass)
  for note in tubes {
    if design.has(note) { design.take_down(note) } else { design.hang(note) }
  }

  tune = tune_of(text, design.order(), shift: shift)
  reachable = Tune { notes: tune.notes.filter(notes.is_in_reach) }
  order = reachable.completed(design.order()) else panic("three names make at most seven notes")
  expect tune_of(text, order, shift: shift) == tune
}

test "a shift moves a note with an octave exactly, and a letter alone by its name" {
  expect notes.names(tune_of("G G4 G5 C4 D6 Cb", c6_first, shift: 5).notes) == "C5 C5 C6 F4 G6 E5"
  expect notes.names(tune_of("Cb0 C B#9", c6_first, shift: -36).notes) == "B-4 C5 C7"
}

// Two spellings of a long tune wouldn't reach the limit at the same note.
fn read_word_by_word(text: Str) -> Sheet {
  written = text.words().list().flat_map(word => Sheet.read(word).written)
  Sheet { written, skipped: [], is_too_long: false }
}

test "a shifted tune is just what it would be if it had been typed" (
  words: List<(Letter, Octave?)>,
  hung: List<Note>,
  shift: Shift,
) {
  var text = "", retyped = ""
  for (letter, octave) in words {
    semitone = [0, 7, 11][Int(letter)] + shift
    if octave is some(number) {
      text += "{letter.name}{number} "
      retyped += "{notes.name(12 * number + 12 + semitone)} "
    } else {
      text += "{letter.name} "
      retyped += "{notes.key_name(semitone.floor_mod(12))} "
    }
  }

  expect Tune.of(read_word_by_word(text), shift, hung)
    == Tune.of(read_word_by_word(retyped), 0, hung)
}
