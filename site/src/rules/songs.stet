// The sample songs. Every note has its octave, so a song is the same whatever is hung.

pub table Song  | title: Str      | text: Str {
  amazing_grace | "Amazing Grace" | "G4 C5 E5 C5 E5 D5 C5 A4 G4 G4 C5 E5 C5 E5 D5 G5"
  westminster   | "Westminster"   | "E5 C5 D5 G4 G4 D5 E5 C5 E5 D5 C5 G4 G4 D5 E5 C5"
  susanna       | "Oh! Susanna"   | "C5 D5 E5 G5 G5 A5 G5 E5 C5 D5 E5 E5 D5 C5 D5"
}

// Whether someone would lose a tune of their own if a song replaced this text.
pub fn is_own_tune(text: Str) -> Bool {
  not text.is_blank() and Song.all.all(song => song.text != text)
}
