test "a saved tune reads back, with a shift or without" (text: Text, shift: Shift) {
  draft = Draft { text, shift: each(0, shift) }
  expect from_saved(to_saved(draft)) == draft
}

expect from_saved(`"C E"`) == Draft { text: "C E", shift: 0 }
expect from_saved(`{"text":"C E","shift":-36}`) == Draft { text: "C E", shift: -36 }
expect from_saved(`{"text":"C E","shift":-37}`) is none
