expect name(lowest) == "G4" and name(highest) == "G6"
expect names([71, 72, 73, 75]) == "B4 C5 C♯5 E♭5"
expect names([60, 12, 11, 0, -1, 168]) == "C4 C0 B-1 C-1 B-2 C13"
expect Set.of(all().map(name)).size == 25

test "each scale has the notes that a musician would expect" {
  expect Scale.all.map(scale => names(scale.octave(0))) == [
    "C5 D5 E5 G5 A5 C6",
    "C5 E♭5 F5 G5 B♭5 C6",
    "C5 D5 E♭5 G5 A♭5 C6",
    "C5 E♭5 F5 F♯5 G5 B♭5 C6",
    "C5 D5 E5 F♯5 A♭5 B♭5 C6",
    "C5 D5 E5 F5 G5 A5 B5 C6",
    "C5 D5 E♭5 F5 G5 A5 B♭5 C6",
  ]
}

test "each key's octave starts on its own note, between G4 and F♯5" {
  expect names(keys.map(key => Scale.major.octave(key)[0]))
    == "C5 C♯5 D5 E♭5 E5 F5 F♯5 G4 A♭4 A4 B♭4 B4"
}

test "a scale has the same shape in every key" {
  scale = each(Scale.all)
  octave = scale.octave(each(keys))
  expect octave.map(note => note - octave[0]) == scale.semitones + [12]
}
