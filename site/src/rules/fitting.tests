import ../helpers { pentatonic }

fn fit_of(text: Str, present: Shift = 0) -> Fit {
  fit(Sheet.read(text), present, pentatonic().order())
}

test "ties go to whole octaves, then to the shift nearest zero, then upward" {
  expect fit_of("D4 G4 B4 G4 B4 A4 G4 E4 D4") == :offer(12)
  expect fit_of("C5", present: 11) == :offer(0)
  expect fit_of("G A B D E", present: -6) == :offer(5)
  expect fit_of("F5") == :offer(-1)
  expect fit_of("C#5") == :offer(1)
  expect fit(Sheet.read("G5"), 0, [67, 80, 91]) == :offer(12)
}

test "a shift that only wins a tie isn't offered" {
  expect fit_of("D4 G4 B4 G4 B4 A4 G4 E4 D4", present: 10) == :settled
  expect fit_of("G A B D E", present: -7) == :settled
  expect fit_of("", present: 3) == :settled
}

test "a note without a tube counts once, however often it's played" {
  expect fit_of("C5 C#5 C#5 C#5") == :settled
}

test "a tune is out of reach if it's over two octaves wide, or over 36 semitones away" {
  expect fit_of("G3 G5") == :offer(12)
  expect fit_of("G1") == :offer(36) and fit_of("G9") == :offer(-36)
  expect fit_of(each("C3 C6", "G3 Ab5", "F#1", "Ab9")) == :unreachable
}

test "a shift that changes the melody is left alone, unless one that keeps it does better" {
  expect fit_of("A4 B4 D E F# A", present: 10) == :settled
  expect fit_of("A4 B4 D E F# A", present: 11) == :offer(-2)
  expect fit_of("C4 C B G A B C", present: 8) == :settled
  expect fit_of("C4 C B G A B C", present: 6) == :needs_octaves
}

// These take in octaves 3 to 5, so that some tunes are too wide.
type Sung = Int where 53 <= it <= 79

test "the offer is the first of the best, with the shifts listed as the ties go" (
  words: List<(Sung, Bool)>,
  hung: List<Note>,
  present: Shift,
) {
  names = words.map(((pitch, has_octave)) => if has_octave {
    notes.name(pitch)
  } else {
    notes.key_name(pitch % 12)
  })

  sheet = Sheet.read(names.join(" "))

  var shifts: List<Shift> = [0, 12, -12, 24, -24, 36, -36]
  for size in 1..36 { shifts.extend([size, -size]) }

  is_mixed = Set.of(sheet.written.map(note => note.octave is none)).size == 2
  unshifted = Tune.of(sheet, 0, hung).notes

  var missing = Map<Shift, Int>(), allowed = List<Shift>()
  for shift in shifts {
    melody = Tune.of(sheet, shift, hung).notes
    if melody.all(pitch => 67 <= pitch <= 91) {
      missing[shift] = Set.of(melody.filter(pitch => hung.all(note => note != pitch))).size
      if not is_mixed or melody.map(pitch => pitch - shift) == unshifted { allowed.push(shift) }
    }
  }

  fewest = allowed.map(shift => missing[shift]).min()
  now = missing.get(present)
  match fit(sheet, present, hung) {
    :unreachable => expect missing.is_empty()
    :needs_octaves => expect now is none and allowed.is_empty() and not missing.is_empty()
    :settled => expect now is some(count) and allowed.all(shift => count <= missing[shift])
    :offer(offered) => {
      if now is some(count) { expect missing[offered] < count }
      expect allowed.first_where(shift => missing.get(shift) == fewest) == offered
    }
  }
}
