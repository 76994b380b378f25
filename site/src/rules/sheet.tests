import ../helpers { c6_first, tune_of }
import ./notes { Note }
import ./tune { Tune }

fn spelled(text: Str) -> Text { notes.names(tune_of(text, c6_first).notes) }

test "notes can be in either case, and be set apart in several ways or not at all" {
  expect spelled(each("E D C D", " e,d | c-d\n", "EDCD", "E → D C D.")) == "E5 D5 C5 D5"
  expect spelled("  ") == ""
}

test "sharps, flats and octaves are read" {
  expect spelled("F# F♯ Bb b♭4 bb b Cb6 B#5 C6") == "F♯5 F♯5 B♭5 B♭4 B♭5 B5 B5 C6 C6"
}

test "a word that isn't all notes is skipped whole" {
  sheet = Sheet.read("C doh H é C55 D")
  expect Tune.of(sheet, 0, c6_first).notes == [72, 74] and sheet.skipped == ["doh", "H", "é", "C55"]
}

test "a small b that may be a misplaced flat isn't read as a B" {
  word = each("E5b", "Bbb", "Bbb4", "E♭b", "E5bG", "E5bb", "E5b#")
  sheet = Sheet.read("C5 {word} G5")
  expect Tune.of(sheet, 0, c6_first).notes == [72, 79] and sheet.skipped == [word]
}

test "any other b is a flat straight after a letter, and otherwise a B" {
  (word, meant) = each(
    ("c5b4", "C5 B4"),
    ("e5bb4", "E5 B♭4"),
    ("E5B", "E5 B5"),
    ("F#b", "F♯5 B5"),
    ("abc", "A♭5 C5"),
  )
  expect spelled(word) == meant and Sheet.read(word).skipped.is_empty()
}

// Cuts a word before each letter that isn't a flat, and looks up each piece in `spellings`.
fn model_word(word: Str, spellings: Map<Text, Written>) -> List<Written>? {
  var pieces = List<Text>()
  for c in word.chars {
    is_flat = c == 'b' and pieces.last()?.size == 1
    if pieces.is_empty() or (c is 'a'..='g' | 'A'..='G' and not is_flat) { pieces.push("") }
    pieces[pieces.size - 1].push_char(c)
  }

  var found = List<Written>()
  for at, piece in pieces {
    note = try spellings.get(piece)
    if at > 0 and piece.starts_with("b") {
      earlier = pieces[at - 1]
      if earlier[1..] is "b" | "♭" { return none }
      if found[at - 1].octave is not none and note.octave is none { return none }
    }

    found.push(note)
  }

  found
}

test "every short word is read as just the notes that it spells, or else skipped whole" {
  var spellings = Map<Text, Written>()
  for (letter, natural) in [("b", 11), ("B", 11), ("e", 4)] {
    for (sign, moved) in [("", 0), ("#", 1), ("b", -1), ("♭", -1)] {
      spellings[letter + sign] = Written { semitone: natural + moved, octave: none }
      spellings[letter + sign + "4"] = Written { semitone: natural + moved, octave: 4 }
    }
  }

  var words: List<Text> = [""]
  for _ in 0..6 {
    words = words.flat_map(word => ["b", "B", "e", "#", "♭", "4"].map(last => word + last))
    for word in words {
      sheet = Sheet.read(word)
      meant = model_word(word, spellings)
      expect (word, sheet.written) == (word, meant else [])
      expect sheet.skipped.join(" ") == if meant is none { word } else { "" }
    }
  }
}

test "a word that's longer than the limit is left out whole, and so is a very long text's tail" {
  for (text, count, is_too_long) in [
    ("C".repeat(400), 400, false),
    ("C".repeat(400) + ", ".repeat(1000), 400, false),
    ("C".repeat(401), 0, true),
    ("C5 ".repeat(100_000), 133, true),
  ] {
    sheet = Sheet.read(text)
    expect (sheet.written.size, sheet.is_too_long) == (count, is_too_long)
    expect sheet.skipped.is_empty()
  }
}

test "every note's name reads back, as far as the limit" (written: List<Note>, hung: List<Note>) {
  var within = copy written
  while notes.names(within).char_count() > 400 { _ = within.pop() }
  text = notes.names(written)
  expect tune_of(text, hung) == Tune { notes: within }
  expect Sheet.read(text).is_too_long == (within != written)
}
