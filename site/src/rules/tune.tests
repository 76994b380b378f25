import ./chime { Chime }
import ./notes { Scale }

// C6 hangs before C5, so that the first tube of a name can't pass for the lowest.
const c6_first: List<Note> = [84, 72, 74, 76, 79, 81]

fn tune_of(text: Str, hung: [Note], shift: Shift = 0) -> Tune { Sheet.read(text).tune(shift, hung) }

fn spelled(text: Str) -> Text { notes.names(tune_of(text, c6_first).notes) }

test "notes can be in either case, and be set apart in several ways or not at all" {
  expect spelled(each("E D C D", " e,d | c-d\n", "EDCD", "E → D C D.")) == "E5 D5 C5 D5"
  expect spelled("  ") == ""
}

test "sharps, flats and octaves are read" {
  expect spelled("F# F♯ Bb b♭4 bb b Cb6 B#5 C6") == "F♯5 F♯5 B♭5 B♭4 B♭5 B5 B5 C6 C6"
}

test "a letter alone is the lowest tube of that name, and one that's out of reach stays there" {
  expect tune_of("C G C2 G9", [84, 79, 67]).notes == [84, 67, 36, 127]
}

test "a note that's out of reach is listed apart from the missing ones, and stops them being hung" {
  tune = tune_of("Ab6 G6 G4 F#4 Gb4", c6_first)
  expect notes.names(tune.out_of_reach()) == "F♯4 A♭6"
  expect notes.names(tune.missing_from(c6_first)) == "G4 G6"
  expect tune.completed(c6_first) is none
}

test "a letter alone isn't a high or low tube that the tune gives an octave" {
  expect tune_of("G G4 C C6", [67, 79, 84]).notes == [79, 67, 72, 84]
  expect tune_of("G G5 C C5", [67, 79, 72, 84]).notes == [67, 79, 72, 72]
}

test "a word that isn't all notes is skipped whole" {
  sheet = Sheet.read("C doh H é C55 D")
  expect sheet.tune(0, c6_first).notes == [72, 74] and sheet.skipped == ["doh", "H", "é", "C55"]
}

test "a small b that may be a misplaced flat isn't read as a B" {
  word = each("E5b", "Bbb", "Bbb4", "E♭b", "E5bG", "E5bb", "E5b#")
  sheet = Sheet.read("C5 {word} G5")
  expect sheet.tune(0, c6_first).notes == [72, 79] and sheet.skipped == [word]
}

test "any other b is a flat straight after a letter, and otherwise a B" {
  (word, meant) = each(
    ("c5b4", "C5 B4"),
    ("e5bb4", "E5 B♭4"),
    ("E5B", "E5 B5"),
    ("F#b", "F♯5 B5"),
    ("abc", "A♭5 C5"),
  )
  expect spelled(word) == meant and Sheet.read(word).skipped.is_empty()
}

// Cuts a word before each letter that isn't a flat, and looks up each piece in `spellings`.
fn model_word(word: Str, spellings: Map<Text, Written>) -> List<Written>? {
  var pieces = List<Text>()
  for c in word.chars {
    is_flat = c == 'b' and pieces.last()?.size == 1
    if pieces.is_empty() or (c is 'a'..='g' | 'A'..='G' and not is_flat) { pieces.push("") }
    pieces[pieces.size - 1].push_char(c)
  }

  var found = List<Written>()
  for at, piece in pieces {
    note = try spellings.get(piece)
    if at > 0 and piece.starts_with("b") {
      earlier = pieces[at - 1]
      if earlier[1..] is "b" | "♭" { return none }
      if found[at - 1].octave is not none and note.octave is none { return none }
    }

    found.push(note)
  }

  found
}

test "every short word is read as just the notes that it spells, or else skipped whole" {
  var spellings = Map<Text, Written>()
  for (letter, natural) in [("b", 11), ("B", 11), ("e", 4)] {
    for (sign, moved) in [("", 0), ("#", 1), ("b", -1), ("♭", -1)] {
      spellings[letter + sign] = Written { semitone: natural + moved, octave: none }
      spellings[letter + sign + "4"] = Written { semitone: natural + moved, octave: 4 }
    }
  }

  var words: List<Text> = [""]
  for _ in 0..6 {
    words = words.flat_map(word => ["b", "B", "e", "#", "♭", "4"].map(last => word + last))
    for word in words {
      sheet = Sheet.read(word)
      meant = model_word(word, spellings)
      expect (word, sheet.written) == (word, meant else [])
      expect sheet.skipped.join(" ") == if meant is none { word } else { "" }
    }
  }
}

test "a word that's longer than the limit is left out whole, and so is a very long text's tail" {
  for (text, count, is_too_long) in [
    ("C".repeat(400), 400, false),
    ("C".repeat(400) + ", ".repeat(1000), 400, false),
    ("C".repeat(401), 0, true),
    ("C5 ".repeat(100_000), 133, true),
  ] {
    sheet = Sheet.read(text)
    expect (sheet.written.size, sheet.is_too_long) == (count, is_too_long)
    expect sheet.skipped.is_empty()
  }
}

test "every note's name reads back, as far as the limit" (written: List<Note>, hung: List<Note>) {
  var within = copy written
  while notes.names(within).char_count() > 400 { _ = within.pop() }
  text = notes.names(written)
  expect tune_of(text, hung) == Tune { notes: within }
  expect Sheet.read(text).is_too_long == (within != written)
}

test "any text means the same, whatever order the tubes hang in" (
  text: Text,
  hung: List<Note>,
  shift: Shift,
) {
  sheet = Sheet.read("{text} C G A")
  expect sheet.tune(shift, hung) == sheet.tune(shift, hung.sorted())
}

test "missing notes are added, and unused tubes make way only when there's no room" {
  expect tune_of("B F C F", c6_first).completed(c6_first) == some(c6_first + [77, 83])
  expect tune_of("A F B G4", c6_first).completed(c6_first).map(order => notes.names(order))
    == "C6 C5 D5 E5 A5 G4 F5 B5"
  expect tune_of("C C# D Eb E F F# G A", c6_first).completed(c6_first) is none
}

test "any tune of up to eight notes can have what's missing hung" (
  scale: Scale,
  melody: List<Note>,
) {
  var design = Chime(scale, :brass)
  completed = Tune { notes: melody }.completed(design.order())
  expect (completed is none) == (Set.of(melody).size > 8)
  order = completed else return
  design.rehang(order)
  expect design.order() == order and melody.all(note => design.has(note))
}

// With so few names, a tune often has one of them both with an octave and without.
type Letter = c | g | b
type Octave = Int where 3 <= it <= 6

test "any typed tune means the same once what's missing has been hung" (
  words: List<(Letter, Octave?)>,
  tubes: List<Note>,
  moved: Shift,
) {
  shift = each(0, moved)
  text = words.map(((letter, octave)) => letter.name + (octave.map(it => "{it}") else "")).join(" ")
  var design = Chime(:whole_tone, :brass)
  for note in tubes {
    if design.has(note) { design.take_down(note) } else { design.hang(note) }
  }

  tune = tune_of(text, design.order(), shift: shift)
  reachable = Tune { notes: tune.notes.filter(notes.is_in_reach) }
  order = reachable.completed(design.order()) else panic("three names make at most seven notes")
  expect tune_of(text, order, shift: shift) == tune
}

test "a shift moves a note with an octave exactly, and a letter alone by its name" {
  expect notes.names(tune_of("G G4 G5 C4 D6 Cb", c6_first, shift: 5).notes) == "C5 C5 C6 F4 G6 E5"
  expect notes.names(tune_of("Cb0 C B#9", c6_first, shift: -36).notes) == "B-4 C5 C7"
}

// Two spellings of a long tune wouldn't reach the limit at the same note.
fn read_word_by_word(text: Str) -> Sheet {
  written = text.words().list().flat_map(word => Sheet.read(word).written)
  Sheet { written, skipped: [], is_too_long: false }
}

test "a shifted tune is just what it would be if it had been typed" (
  words: List<(Letter, Octave?)>,
  hung: List<Note>,
  shift: Shift,
) {
  var text = "", retyped = ""
  for (letter, octave) in words {
    semitone = [0, 7, 11][Int(letter)] + shift
    if octave is some(number) {
      text += "{letter.name}{number} "
      retyped += "{notes.name(12 * number + 12 + semitone)} "
    } else {
      text += "{letter.name} "
      retyped += "{notes.key_name(semitone.floor_mod(12))} "
    }
  }

  expect read_word_by_word(text).tune(shift, hung) == read_word_by_word(retyped).tune(0, hung)
}

test "every song can be read, and fits on a chime" {
  sheet = Sheet.read(each(Song.all).text)
  expect sheet.skipped.is_empty() and sheet.tune(0, c6_first).completed(c6_first) is not none
}

test "every song has the same notes whatever is hung" (hung: List<Note>) {
  for song in Song.all { expect tune_of(song.text, hung) == tune_of(song.text, []) }
}
