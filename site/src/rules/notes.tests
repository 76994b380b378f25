expect name(lowest) == "G4" and name(highest) == "G6"
expect names([71, 72, 73, 75]) == "B4 C5 C♯5 E♭5"
expect Set.of(all().map(name)).size == 25

test "each scale has the notes that a musician would expect" {
  expect Scale.all.map(scale => names(scale.octave())) == [
    "C5 D5 E5 G5 A5 C6",
    "C5 E♭5 F5 G5 B♭5 C6",
    "C5 D5 E♭5 G5 A♭5 C6",
    "C5 E♭5 F5 F♯5 G5 B♭5 C6",
    "C5 D5 E5 F♯5 A♭5 B♭5 C6",
    "C5 D5 E5 F5 G5 A5 B5 C6",
    "C5 D5 E♭5 F5 G5 A5 B♭5 C6",
  ]
}
