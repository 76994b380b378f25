import test_tabs { BrowserTab, css }
import ../../audio/speaker { Speaker }
import ../../helpers {
  SilentSpeaker, hung, open_with_tune, reload_to_tune_panel, score, shift_shown, show_tune_panel,
  shown,
}
import ../../rules/songs { Song }

with test_tabs, Speaker = SilentSpeaker {}

fn offered(tab: BrowserTab) -> Text? { tab.texts(css(".offer p")).first() }

test "Lower and Higher move the whole tune, and leave its text" {
  tab = open_with_tune("G4 C E5")
  for (button, shift, melody) in [
    ("Lower", "Down 1 semitone", "F♯4 B5 E♭5"),
    ("As written", "No shift", "G4 C5 E5"),
    ("Higher", "Up 1 semitone", "A♭4 C♯5 F5"),
    ("Higher", "Up 2 semitones", "A4 D5 F♯5"),
  ] {
    tab.click(button)
    expect shift_shown(tab) == shift and shown(tab) == melody
    expect tab.value("Your tune") == "G4 C E5" and tab.is_disabled("Undo")
  }
}

test "a shift stops at 36 either way" {
  (start, button, melody) = each((35, "Higher", "C3 B12"), (-35, "Lower", "C-3 B6"))
  tab = open_with_tune("")
  tab.store(:local, "tune", `{"text":"C0 B9","shift":` + "{start}}")
  tab.click(button)
  expect shown(tab) == melody and tab.is_disabled(button)
}

test "a songbook's tune is moved up an octave, and stays there until a song is taken" {
  tab = open_with_tune("C4 E4 G4 C5 G4 E4 C4")
  expect offered(tab) == "Up 12 semitones fits best. Every note would have a tube."
  tab.click("Move the tune")
  expect hung(tab) == "C5 D5 E5 G5 A5 C6" and tab.is_disabled("Undo")
  if each(false, true) { reload_to_tune_panel(tab) }
  expect shift_shown(tab) == "Up 12 semitones" and tab.value("Your tune") == "C4 E4 G4 C5 G4 E4 C4"
  expect shown(tab) == "C5 E5 G5 C6 G5 E5 C5" and score(tab) == "2 of 6"
  expect tab.is_visible("This order would make it 6 of 6")
  expect offered(tab) is none and tab.count(css(".reach, .out-of-reach")) == 0

  for button in ["Westminster", "Replace it"] { tab.click(button) }
  expect shift_shown(tab) == "No shift" and shown(tab) == Song.westminster.text
}

test "a tune of letters is offered the nearer of two shifts, and again once it's left" {
  tab = open_with_tune("G A B D E D B A G")
  expect tab.is_visible("No tube sounds B5.")
  expect offered(tab) == "Up 5 semitones fits best. Every note would have a tube."
  tab.click("Move the tune")
  expect shown(tab) == "C5 D5 E5 G5 A5 G5 E5 D5 C5" and score(tab) == "8 of 8"
  tab.click("Higher")
  expect shift_shown(tab) == "Up 6 semitones"
  expect offered(tab) == "Up 5 semitones fits best. Every note would have a tube."
  tab.click("As written")
  expect shown(tab) == "G5 A5 B5 D5 E5 D5 B5 A5 G5" and score(tab) == "4 of 8"
}

test "an offer names what would still be missing, which can then be hung" {
  tab = open_with_tune("D4 G4 B4 G4 B4 A4 G4 E4 D4")
  expect offered(tab) == "Up 12 semitones fits best. It would leave B5 without a tube."
  tab.click("Move the tune")
  expect shown(tab) == "D5 G5 B5 G5 B5 A5 G5 E5 D5"
  tab.click("Hang what's missing")
  expect hung(tab) == "C5 D5 E5 G5 A5 C6 B5"
}

test "one note gets an offer, and so do two octaves, but three can't be brought within reach" {
  tab = open_with_tune("C#5")
  expect offered(tab) == "Up 1 semitone fits best. Every note would have a tube."
  tab.type("Your tune", "G3 G5")
  expect offered(tab) == "Up 12 semitones fits best. It would leave G4, G6 without a tube."
  expect not tab.is_visible("No shift brings this tune within reach.")
  tab.type("Your tune", "C3 C6")
  expect offered(tab) is none and tab.is_visible("No shift brings this tune within reach.")
}

test "an offer can be to go back, and follows the chime's key" {
  go_back = "The tune fits best as written. Every note would have a tube."
  tab = open_with_tune(each("C5 D5 E5", "C D E"))
  tab.click("Higher")
  expect offered(tab) == go_back

  tab.click("Hang tubes")
  tab.type("Key", "G")
  show_tune_panel(tab)
  expect offered(tab) == "Down 5 semitones fits best. Every note would have a tube."
  tab.click("Undo")
  expect offered(tab) == go_back

  tab.click("Move the tune")
  expect shift_shown(tab) == "No shift" and shown(tab) == "C5 D5 E5" and offered(tab) is none
}

test "a tune with some octaves isn't offered a shift that would change its melody" {
  tab = open_with_tune(each("G4 A4 B4 D E G", "G4 G G4 G", "G4 C E C E D C A4 G4 G4 C E C E D G"))
  expect tab.count(css(".lacking")) == 1 and offered(tab) is none
}

test "a tune with some octaves is offered the best shift that keeps its melody" {
  tab = open_with_tune("A4 B4 D E F# A")
  expect offered(tab) == "Down 2 semitones fits best. It would leave G4, A4 without a tube."
  tab.click("Move the tune")
  expect shown(tab) == "G4 A4 C5 D5 E5 G5" and offered(tab) is none
}

test "a best shift is still offered if it keeps the melody, or the tune has no octaves" {
  (text, shift) = each(
    ("D F# A D6 A F# D", "Down 2 semitones"),
    ("G4 A4 B4 D5 E5 G5", "Up 5 semitones"),
    ("G A B D", "Up 5 semitones"),
    ("C4 C5 B5 G5 A5 B5 C5", "Up 7 semitones"),
  )
  expect open_with_tune(text).texts(css(".offer strong")) == [shift]
}

test "a tune that only a change of melody would bring within reach is asked for its octaves" {
  asking = "To get a shift that brings this tune within reach and keeps its melody, put an octave on every note."
  hopeless = "No shift brings this tune within reach."
  tab = open_with_tune("C4 C B G A B C")
  expect offered(tab) is none and tab.is_visible(asking) and not tab.is_visible(hopeless)

  // Higher still goes there, and then nothing is out of reach.
  for _ in 0..7 { tab.click("Higher") }
  expect shown(tab) == "G4 G5 F♯5 D5 E5 F♯5 G5" and not tab.is_visible(asking)

  tab.type("Your tune", "C2 C7 G")
  expect offered(tab) is none and tab.is_visible(hopeless) and not tab.is_visible(asking)
}
