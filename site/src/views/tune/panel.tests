import test_tabs { BrowserTab, css, open_blank_tab, open_tab, wait }
import ../../audio/speaker { Speaker }
import ../../helpers {
  SilentSpeaker, heard, heard_pairs, hung, open_porch, open_tune_panel, open_with_tune, play_for,
  reload_to_tune_panel, show_tune_panel, store_chime,
}
import ../../rules/chime { Chime }
import ../../rules/draft
import ../../rules/notes { Note }
import ../../rules/tune { Sheet, Song }

with test_tabs, Speaker = SilentSpeaker {}

// Only the steps to and from G are side by side at first. Moving D from between C and E, and
// swapping A and G, joins all but the last step, since E can't have three neighbors.
test "a suggestion gives what it promised when it's taken, and can be undone" {
  tab = open_with_tune("C E E A G A E C E G")
  expect tab.texts(css(".score")) == ["3 of 8 steps side by side"]
  expect tab.texts(css(".joined")) == ["G5", "A5", "G5"]
  expect tab.is_visible("This order would make it 7 of 8")
  promised = tab.texts(css(".suggestion .note-chip")).join(" ")

  tab.click("Hang them this way")
  expect hung(tab) == promised and tab.count(css(".joined")) == 7
  expect tab.texts(css(".score")) == ["7 of 8 steps side by side"]
  expect tab.is_visible("No other order of these tubes does better.")
  tab.click("Undo")
  expect tab.texts(css(".score")) == ["3 of 8 steps side by side"]
}

// "C" has to mean C5 in both orders, although C6 hangs before it at first.
test "a suggestion keeps its promise when two tubes share a letter, and keeps a drilled hole" {
  tab = open_porch()
  for _ in 0..2 { tab.click("Hang C5") }
  tab.click("Cut and drill")
  tab.click("Work on C5")
  tab.type("Hanging point", "500")
  show_tune_panel(tab)
  tab.type("Your tune", "G C A C G")
  expect hung(tab) == "D5 E5 G5 A5 C6 C5"
  expect tab.texts(css(".score")) == ["0 of 4 steps side by side"]
  expect tab.is_visible("This order would make it 4 of 4")

  tab.click("Hang them this way")
  expect tab.texts(css(".score")) == ["4 of 4 steps side by side"]
  tab.click("Cut and drill")
  tab.click("Work on C5")
  expect tab.value("Hanging point") == "500"
}

test "a song's missing tubes are named, and hung in one press" {
  tab = open_with_tune("")
  tab.click("Amazing Grace")
  expect tab.is_visible("No tube sounds G4 or A4.") and tab.count(css(".missing")) == 4
  tab.click("Hang what's missing")
  expect hung(tab) == "C5 D5 E5 G5 A5 C6 G4 A4" and tab.count(css(".lacking")) == 0
}

test "the tubes that would make way for the missing ones are named first" {
  tab = open_with_tune("A F B")
  expect tab.texts(css(".lacking p")) == ["No tube sounds F5 or B5."]
  tab.type("Your tune", "A F B G4 A4")
  expect tab.is_visible("Hanging what's missing takes down G5, C6.")
  tab.type("Your tune", "A F B G4")
  expect tab.is_visible("Hanging what's missing takes down C6.")
  tab.click("Hang what's missing")
  expect hung(tab) == "C5 D5 E5 G5 A5 G4 F5 B5"
}

test "one song's tubes don't change the next song" {
  tab = open_with_tune("")
  for button in ["Amazing Grace", "Hang what's missing", "Oh! Susanna"] { tab.click(button) }
  expect shown(tab) == "C5 D5 E5 G5 G5 A5 G5 E5 C5 D5 E5 E5 D5 C5 D5"
}

test "hanging what's missing doesn't change the tune" {
  tab = open_with_tune(each("G E G4 C", "B B4 F C"))
  earlier = shown(tab)
  tab.click("Hang what's missing")
  expect shown(tab) == earlier and tab.count(css(".missing")) == 0
}

const how_to_write = "A note is a letter from A to G. Write the letter, at most one sharp or flat, and then the octave, as in Eb5."

test "a typo, a single note and a tune of too many notes are each explained" {
  tab = open_with_tune("C la C")
  expect tab.is_visible("Skipped “la”. {how_to_write}")
  expect tab.count(css(".score")) == 0 and tab.has_text(css(".job"), "two or more different notes")
  tab.type("Your tune", "C D E F G A B C6 D6")
  expect tab.is_visible("This tune needs more than the chime's 8 hooks.")
}

test "a flat after its octave is skipped, and the warning shows how to write it" {
  tab = open_with_tune("C5 E5b G5")
  expect shown(tab) == "C5 G5"
  expect tab.texts(css(".skipped")) == ["Skipped “E5b”. {how_to_write}"]
}

const too_long =
  "Only the words that end within the first 400 characters are read. The rest is left out."

test "a long paste stays in the field, and the words past the limit are left out with a warning" {
  set_time_limit(120s)
  text = "C5 ".repeat(132) + "G5 Eb5 A5"
  tab = open_with_tune("")
  tab.paste("Your tune", text)
  if each(false, true) { reload_to_tune_panel(tab) }
  expect tab.value("Your tune").size == 405 and tab.value("Your tune") == text
  expect shown(tab) == "C5 ".repeat(132) + "G5" and tab.is_visible(too_long)

  tab.press_in("Your tune", "ctrl+end")
  for _ in 0..5 { tab.press("backspace") }
  expect tab.value("Your tune") == text.first_chars(400)
  expect shown(tab) == "C5 ".repeat(132) + "G5 E5" and not tab.is_visible(too_long)
}

test "a very long paste leaves its warning in the window" {
  tab = open_with_tune("")
  tab.paste("Your tune", "C5 ".repeat(3000))
  warning = tab.bounding_box(css(".job p", text: too_long))
  expect 0.0 < warning.y and warning.y + warning.height < 800.0
}

// Each word has the notes that it spells, and the gap that follows it. Some of their characters
// take several bytes, and so does the arrow that pads the text.
const sliding_words: List<(Text, Text, Text)> = [
  ("E♭5", "E♭5", ","),
  ("la🎵", "", " \n"),
  ("EDC6", "E5 D5 C6", "\u{a0}"),
  ("G", "G5", " - "),
]

test "wherever the limit falls, each word is read whole or left out with a warning" {
  set_time_limit(120s)
  tab = open_with_tune("")
  for padding in 380..=401 {
    var text = "→".repeat(padding), read = List<Text>(), skipped = List<Text>()
    var is_any_left_out = false
    for (word, spelled, gap) in sliding_words {
      text += word
      if text.char_count() > 400 {
        is_any_left_out = true
      } else if spelled.is_empty() {
        skipped.push("Skipped “{word}”. {how_to_write}")
      } else {
        read.push(spelled)
      }

      text += gap
    }

    tab.type("Your tune", "")
    tab.paste("Your tune", text)
    expect shown(tab) == read.join(" ") and tab.texts(css(".skipped")) == skipped
    expect tab.is_visible(too_long) == is_any_left_out
    expect tab.value("Your tune") == text
  }
}

test "the wind's share counts the tune's steps in their own direction" {
  tab = open_with_tune("C D E")
  play_for(tab, 15s)
  played = heard().join(" ")
  in_tune = played.split_text("C5 D5").list().size + played.split_text("D5 E5").list().size - 2
  total = heard().size - 1
  expect tab.has_text(css(".share"), "({in_tune} of {total})")
  expect tab.has_text(css(".share"), " {(200 * in_tune + total) / (2 * total)}% ")
}

test "the mallet plays the tune's hung notes in turn, until it's stopped" {
  tab = open_with_tune("E F D C")
  tab.click("Play your tune")
  wait(3s)
  expect heard() == ["E5", "D5", "C5"] and tab.is_visible("0 strikes")
  tab.click("Play your tune")
  tab.click("Stop your tune")
  wait(3s)
  expect heard() == ["E5", "D5", "C5", "E5"]
}

test "the breeze waits for the mallet to finish" {
  tab = open_with_tune("CDEGA CDEGA CDEGA")
  tab.click("Play your tune")
  tab.click("Brisk")
  wait(6s)
  expect tab.is_visible("0 strikes")
  wait(6s)
  expect not tab.is_visible("0 strikes")
}

test "the mallet can still be stopped after its tune has been erased" {
  tab = open_with_tune("E D C")
  tab.click("Play your tune")
  tab.type("Your tune", "")
  tab.click("Stop playing")
  wait(3s)
  expect heard() == ["E5"]
}

test "a song asks before it replaces someone's own tune" {
  (answer, kept) = each(("Keep mine", "C E A G"), ("Replace it", Song.westminster.text))
  tab = open_with_tune("C E A G")
  tab.click("Westminster")
  expect tab.stored(:local, "tune") == `"C E A G"`
  tab.click(answer)
  expect tab.value("Your tune") == kept
}

test "whichever of the panel's buttons is pressed, a typed tune is still saved" {
  tab = open_with_tune("C E A G4")
  tab.click("Higher")
  tab.click(css(".designing button", text: each(tab.texts(css(".job button")))))
  expect draft.from_saved(tab.stored(:local, "tune") else "")?.text == "C E A G4"
}

test "the tune is still there after a reload" {
  tab = open_with_tune("C E")
  reload_to_tune_panel(tab)
  expect tab.value("Your tune") == "C E"
}

test "a tab that slept through another's typing doesn't erase that tune" {
  tab = open_tune_panel()
  tab.store(:local, "tune", `"C E A G"`, is_heard: false)
  if each(true, false) { tab.click("Westminster") } else { tab.press_in("Your tune", "d") }
  expect (tab.stored(:local, "tune") else "").contains("C E A G")
}

fn shown(tab: BrowserTab) -> Text { tab.texts(css(".linked .note-chip")).join(" ") }

fn score(tab: BrowserTab) -> Text { tab.texts(css(".score strong")).join(" ") }

test "notes that are out of reach keep their names, are marked, and can't be hung" {
  tab = open_with_tune("C4 E4 G4 C5 G4 E4 C4")
  expect shown(tab) == "C4 E4 G4 C5 G4 E4 C4" and score(tab) == "0 of 6"
  expect tab.texts(css(".out-of-reach")) == ["C4", "E4", "E4", "C4"]
  expect tab.is_visible("Out of reach: C4, E4. Tubes only go from G4 to G6.")
  expect tab.texts(css(".lacking > *")) == ["No tube sounds G4."]
}

test "a note that's out of reach is a silent beat, though the press still wakes the speaker" {
  tab = open_with_tune("C4 E5 C7 D5")
  tab.click("Play your tune")
  expect heard().is_empty() and tab.is_visible("Mute")
  wait(1s)
  expect heard() == ["E5"]
  wait(2s)
  expect heard() == ["E5", "D5"]
}

fn shift_shown(tab: BrowserTab) -> Text { tab.texts(css(".shift")).join(" ") }

test "Lower and Higher move the whole tune, and leave its text" {
  tab = open_with_tune("G4 C E5")
  for (button, shift, melody) in [
    ("Lower", "Down 1 semitone", "F♯4 B5 E♭5"),
    ("As written", "No shift", "G4 C5 E5"),
    ("Higher", "Up 1 semitone", "A♭4 C♯5 F5"),
    ("Higher", "Up 2 semitones", "A4 D5 F♯5"),
  ] {
    tab.click(button)
    expect shift_shown(tab) == shift and shown(tab) == melody
    expect tab.value("Your tune") == "G4 C E5" and tab.is_disabled("Undo")
  }
}

test "a shift stops at 36 either way" {
  (start, button, melody) = each((35, "Higher", "C3 B12"), (-35, "Lower", "C-3 B6"))
  tab = open_with_tune("")
  tab.store(:local, "tune", `{"text":"C0 B9","shift":` + "{start}}")
  tab.click(button)
  expect shown(tab) == melody and tab.is_disabled(button)
}

test "Play and the wind's share follow the shifted tune" {
  tab = open_with_tune("C D E")
  play_for(tab, 15s)
  (share, struck) = (tab.texts(css(".share")), heard().size)
  tab.type("Your tune", "B4 C# D#5")
  expect tab.texts(css(".share")) != share
  tab.click("Higher")
  expect tab.texts(css(".share")) == share
  tab.click("Play your tune")
  wait(2s)
  expect heard()[struck..] == ["C5", "D5", "E5"]
}

test "a shift outlasts an edit, a song that's refused, a new key, Undo and a reload" {
  tab = open_with_tune("C E")
  tab.click("Higher")
  for text in ["la", "B4 E"] { tab.type("Your tune", text) }
  for button in ["Westminster", "Keep mine", "Hang tubes"] { tab.click(button) }
  tab.type("Key", "G")
  tab.click("Undo")
  reload_to_tune_panel(tab)
  expect shift_shown(tab) == "Up 1 semitone" and shown(tab) == "C5 F5"
}

test "emptying the text returns the shift to zero" {
  tab = open_with_tune("C E")
  tab.click("Higher")
  for text in [each("", " \n"), "C E"] { tab.type("Your tune", text) }
  expect shift_shown(tab) == "No shift" and shown(tab) == "C5 E5"
}

test "a tune from before there were shifts has none" {
  tab = open_with_tune("C E")
  tab.click("Higher")
  tab.store(:local, "tune", `"D G"`)
  reload_to_tune_panel(tab)
  expect shift_shown(tab) == "No shift" and shown(tab) == "D5 G5"
}

test "two tabs move one tune, and one that slept builds on what it missed" {
  tab = open_with_tune("C E")
  other = open_tab("/")
  show_tune_panel(other)
  other.click("Higher")
  tab.click("Higher")
  expect shown(tab) == "D5 F♯5" and shown(other) == "D5 F♯5"

  tab.store(:local, "tune", `{"text":"G A","shift":4}`, is_heard: false)
  tab.click("Higher")
  expect tab.value("Your tune") == "G A" and shift_shown(tab) == "Up 5 semitones"
}

test "edits and shifts that can't be saved still build on each other" {
  tab = open_with_tune("C E")
  tab.set_storage_full(true)
  tab.click("Higher")
  tab.type("Your tune", "F G")
  tab.click("Higher")
  expect shown(tab) == "G5 A5"
}

fn offered(tab: BrowserTab) -> Text? { tab.texts(css(".offer p")).first() }

test "a songbook's tune is moved up an octave, and stays there until a song is taken" {
  tab = open_with_tune("C4 E4 G4 C5 G4 E4 C4")
  expect offered(tab) == "Up 12 semitones fits best. Every note would have a tube."
  tab.click("Move the tune")
  expect hung(tab) == "C5 D5 E5 G5 A5 C6" and tab.is_disabled("Undo")
  if each(false, true) { reload_to_tune_panel(tab) }
  expect shift_shown(tab) == "Up 12 semitones" and tab.value("Your tune") == "C4 E4 G4 C5 G4 E4 C4"
  expect shown(tab) == "C5 E5 G5 C6 G5 E5 C5" and score(tab) == "2 of 6"
  expect tab.is_visible("This order would make it 6 of 6")
  expect offered(tab) is none and tab.count(css(".reach, .out-of-reach")) == 0

  for button in ["Westminster", "Replace it"] { tab.click(button) }
  expect shift_shown(tab) == "No shift" and shown(tab) == Song.westminster.text
}

test "a tune of letters is offered the nearer of two shifts, and again once it's left" {
  tab = open_with_tune("G A B D E D B A G")
  expect tab.is_visible("No tube sounds B5.")
  expect offered(tab) == "Up 5 semitones fits best. Every note would have a tube."
  tab.click("Move the tune")
  expect shown(tab) == "C5 D5 E5 G5 A5 G5 E5 D5 C5" and score(tab) == "8 of 8"
  tab.click("Higher")
  expect shift_shown(tab) == "Up 6 semitones"
  expect offered(tab) == "Up 5 semitones fits best. Every note would have a tube."
  tab.click("As written")
  expect shown(tab) == "G5 A5 B5 D5 E5 D5 B5 A5 G5" and score(tab) == "4 of 8"
}

test "an offer names what would still be missing, which can then be hung" {
  tab = open_with_tune("D4 G4 B4 G4 B4 A4 G4 E4 D4")
  expect offered(tab) == "Up 12 semitones fits best. It would leave B5 without a tube."
  tab.click("Move the tune")
  expect shown(tab) == "D5 G5 B5 G5 B5 A5 G5 E5 D5"
  tab.click("Hang what's missing")
  expect hung(tab) == "C5 D5 E5 G5 A5 C6 B5"
}

test "one note gets an offer, and so do two octaves, but three can't be brought within reach" {
  tab = open_with_tune("C#5")
  expect offered(tab) == "Up 1 semitone fits best. Every note would have a tube."
  tab.type("Your tune", "G3 G5")
  expect offered(tab) == "Up 12 semitones fits best. It would leave G4, G6 without a tube."
  expect not tab.is_visible("No shift brings this tune within reach.")
  tab.type("Your tune", "C3 C6")
  expect offered(tab) is none and tab.is_visible("No shift brings this tune within reach.")
}

test "an offer can be to go back, and follows the chime's key" {
  go_back = "The tune fits best as written. Every note would have a tube."
  tab = open_with_tune(each("C5 D5 E5", "C D E"))
  tab.click("Higher")
  expect offered(tab) == go_back

  tab.click("Hang tubes")
  tab.type("Key", "G")
  show_tune_panel(tab)
  expect offered(tab) == "Down 5 semitones fits best. Every note would have a tube."
  tab.click("Undo")
  expect offered(tab) == go_back

  tab.click("Move the tune")
  expect shift_shown(tab) == "No shift" and shown(tab) == "C5 D5 E5" and offered(tab) is none
}

test "a tune with some octaves isn't offered a shift that would change its melody" {
  tab = open_with_tune(each("G4 A4 B4 D E G", "G4 G G4 G", "G4 C E C E D C A4 G4 G4 C E C E D G"))
  expect tab.count(css(".lacking")) == 1 and offered(tab) is none
}

test "a tune with some octaves is offered the best shift that keeps its melody" {
  tab = open_with_tune("A4 B4 D E F# A")
  expect offered(tab) == "Down 2 semitones fits best. It would leave G4, A4 without a tube."
  tab.click("Move the tune")
  expect shown(tab) == "G4 A4 C5 D5 E5 G5" and offered(tab) is none
}

test "a best shift is still offered if it keeps the melody, or the tune has no octaves" {
  (text, shift) = each(
    ("D F# A D6 A F# D", "Down 2 semitones"),
    ("G4 A4 B4 D5 E5 G5", "Up 5 semitones"),
    ("G A B D", "Up 5 semitones"),
    ("C4 C5 B5 G5 A5 B5 C5", "Up 7 semitones"),
  )
  expect open_with_tune(text).texts(css(".offer strong")) == [shift]
}

test "a tune that only a change of melody would bring within reach is asked for its octaves" {
  asking = "To get a shift that brings this tune within reach and keeps its melody, put an octave on every note."
  hopeless = "No shift brings this tune within reach."
  tab = open_with_tune("C4 C B G A B C")
  expect offered(tab) is none and tab.is_visible(asking) and not tab.is_visible(hopeless)

  // Higher still goes there, and then nothing is out of reach.
  for _ in 0..7 { tab.click("Higher") }
  expect shown(tab) == "G4 G5 F♯5 D5 E5 F♯5 G5" and not tab.is_visible(asking)

  tab.type("Your tune", "C2 C7 G")
  expect offered(tab) is none and tab.is_visible(hopeless) and not tab.is_visible(asking)
}

const apart = "Keep semitones apart"
const hirajoshi = "C5 D5 E♭5 G5 A♭5 C6"

fn open_with_tubes(tubes: Str, text: Str) -> BrowserTab {
  var saved = Chime(:hirajoshi, :aluminum)
  saved.rehang(Sheet.read(tubes).tune(0, []).notes.filter_map(pitch => Note.of(pitch)))
  tab = open_with_tune(text)
  store_chime(tab, saved)
  expect hung(tab) == tubes
  tab
}

fn sour_now(tab: BrowserTab) -> Text? { tab.texts(css(".sour")).first() }

test "the sour pairs are named while the box is ticked, with or without a tune, and no tube moves" {
  (tubes, words) = each(
    (hirajoshi, "2 sour pairs hang now: D5 and E♭5; G5 and A♭5."),
    ("E5 G5 C5 B5 F5", "1 sour pair hangs now: E5 and F5."),
    ("E5 G5 F5 C6", "No sour pair hangs now."),
  )
  tab = open_with_tubes(tubes, each("", "E G C"))
  expect not tab.is_checked(apart) and sour_now(tab) is none
  tab.click(apart)
  expect sour_now(tab) == words and hung(tab) == tubes and tab.is_disabled("Undo")
  tab.click(apart)
  expect sour_now(tab) is none
}

test "the box outlasts edits, a song, a new scale, Undo and a reload" {
  tab = open_with_tune("C E")
  tab.click(apart)
  for text in ["D G", ""] { tab.type("Your tune", text) }
  for button in ["Westminster", "Higher", "Hang tubes"] { tab.click(button) }
  for scale in ["Major", "Blues"] { tab.type("Scale", scale) }
  tab.click("Undo")
  if each(false, true) { tab.reload() }
  show_tune_panel(tab)
  expect tab.is_checked(apart) and sour_now(tab) == "2 sour pairs hang now: E5 and F5; B5 and C6."
}

test "two tabs share the box" {
  tab = open_with_tune("C E")
  other = open_tab("/")
  show_tune_panel(other)
  other.click(apart)
  expect tab.is_checked(apart)
  tab.click(apart)
  expect not other.is_checked(apart)
}

test "the box works when it can't be saved" {
  tab = open_with_tune("C E")
  tab.set_storage_full(true)
  for control in [apart, "Hang tubes"] { tab.click(control) }
  show_tune_panel(tab)
  expect tab.is_checked(apart) and sour_now(tab) == "No sour pair hangs now."
}

const none_sweeter = "No other order of these tubes has fewer sour pairs and at least this score."
const none_higher = "No other order of these tubes has a higher score and no sour pair."

fn suggested(tab: BrowserTab) -> Text { tab.texts(css(".suggestion .note-chip")).join(" ") }

fn promises(tab: BrowserTab) -> List<Text> { tab.texts(css(".suggestion p")) }

test "an order that parts sour pairs is suggested though it gains no step, and can be undone" {
  tab = open_with_tubes(hirajoshi, "C D C")
  expect score(tab) == "2 of 2" and suggested(tab) == ""
  tab.click(apart)
  expect sour_now(tab) == "2 sour pairs hang now: D5 and E♭5; G5 and A♭5."
  expect suggested(tab) == "C5 D5 G5 E♭5 A♭5 C6"
  expect promises(tab) == ["This order would keep it at 2 of 2", "It would have no sour pair."]

  tab.click("Hang them this way")
  expect hung(tab) == "C5 D5 G5 E♭5 A♭5 C6" and score(tab) == "2 of 2"
  expect sour_now(tab) == "No sour pair hangs now." and suggested(tab) == ""
  tab.click("Undo")
  expect hung(tab) == hirajoshi and tab.is_checked(apart)
  reload_to_tune_panel(tab)
  expect hung(tab) == hirajoshi and tab.is_checked(apart)
}

test "the box chooses between two orders with the same score" {
  tab = open_with_tubes(hirajoshi, "C Eb D G C")
  expect score(tab) == "1 of 4" and suggested(tab) == "C5 E♭5 D5 G5 A♭5 C6"
  expect promises(tab) == ["This order would make it 3 of 4"]
  tab.click(apart)
  expect suggested(tab) == "C5 G5 D5 C6 A♭5 E♭5"
  expect promises(tab) == ["This order would make it 3 of 4", "It would have no sour pair."]
  tab.click(apart)
  expect suggested(tab) == "C5 E♭5 D5 G5 A♭5 C6"
}

test "fewer sour pairs come before more steps" {
  tab = open_with_tubes(hirajoshi, "C G D Eb Ab")
  expect score(tab) == "1 of 4" and suggested(tab) == "C5 G5 D5 E♭5 A♭5 C6"
  expect promises(tab) == ["This order would make it 4 of 4"]
  tab.click(apart)
  expect promises(tab) == ["This order would make it 3 of 4", "It would have no sour pair."]
  tab.click("Hang them this way")
  expect score(tab) == "3 of 4" and tab.texts(css(".job .success")) == [none_higher]
}

test "a sour pair of the last tube and the first is parted" {
  tab = open_with_tubes("E5 G5 C5 B5 F5", "E G C")
  tab.click(apart)
  expect suggested(tab) == "E5 G5 C5 F5 B5"
  expect promises(tab) == ["This order would keep it at 2 of 2", "It would have no sour pair."]
}

test "a sour pair that the suggestion can't part is named as still together" {
  tab = open_with_tubes("F5 F♯5 G5 C6", "G F C")
  tab.click(apart)
  expect sour_now(tab) == "2 sour pairs hang now: F5 and F♯5; F♯5 and G5."
  expect score(tab) == "1 of 2" and suggested(tab) == "F5 G5 F♯5 C6"
  expect promises(tab) == ["This order would make it 2 of 2", "Still together: F♯5 and G5."]
}

test "a sour pair that takes another's place isn't named as still together" {
  tab = open_with_tubes("F5 F♯5 C6 G5", "F# G")
  tab.click(apart)
  expect sour_now(tab) == "1 sour pair hangs now: F5 and F♯5."
  expect promises(tab) == ["This order would make it 1 of 1", "Newly together: F♯5 and G5."]
}

test "three tubes can't part a sour pair" {
  tab = open_with_tubes("E5 F5 G5", "E G")
  tab.click(apart)
  expect sour_now(tab) == "1 sour pair hangs now: E5 and F5."
  expect suggested(tab) == "" and tab.is_visible(none_sweeter)
}

test "tubes with no semitones get the same suggestion, ticked or not" {
  tab = open_with_tune("C E G C6 G E C")
  unticked = suggested(tab)
  tab.click(apart)
  expect suggested(tab) == unticked and tab.is_visible("This order would make it 6 of 6")
}

test "a sour pair stays together if parting it would lower the score" {
  tab = open_with_tubes(hirajoshi, "D Eb")
  tab.click(apart)
  expect promises(tab) == ["This order would keep it at 1 of 1", "Still together: D5 and E♭5."]
  tab.click("Hang them this way")
  expect score(tab) == "1 of 1" and suggested(tab) == "" and tab.is_visible(none_sweeter)
}

test "a tune with no steps gets no suggestion with the box ticked" {
  tab = open_with_tubes(hirajoshi, each("", "C C"))
  tab.click(apart)
  expect tab.count(css(".suggestion, .job .success")) == 0
}

test "the example in README.md runs as shown" {
  tab = open_with_tune("C E A G")
  expect hung(tab) == "C5 D5 E5 G5 A5 C6" and shown(tab) == "C5 E5 A5 G5"
  expect tab.texts(css(".score")) == ["1 of 3 steps side by side"]
  expect suggested(tab) == "C5 D5 C6 G5 A5 E5"
    and promises(tab) == ["This order would make it 3 of 3"]
  tab.click("Hang them this way")
  expect hung(tab) == "C5 D5 C6 G5 A5 E5" and score(tab) == "3 of 3"
  expect tab.is_visible("No other order of these tubes does better.")
}

test "a semicolon, a slash and an en dash separate notes, but a colon doesn't" {
  tab = open_with_tune("C;E/G–A")
  expect shown(tab) == "C5 E5 G5 A5" and tab.count(css(".job .warning")) == 0
  tab.type("Your tune", "C:E G")
  expect shown(tab) == "G5" and tab.texts(css(".job .warning")) == ["Skipped “C:E”. {how_to_write}"]
}

test "the score counts a step each time the tune has it, and the wind's share counts it once" {
  tab = open_with_tune("C D C")
  play_for(tab, 15s)
  share = tab.texts(css(".share"))
  in_tune = heard_pairs()[("C5", "D5")] + heard_pairs()[("D5", "C5")]
  expect score(tab) == "2 of 2" and tab.has_text(css(".share"), "({in_tune} of {heard().size - 1})")
  tab.type("Your tune", "C D C D C")
  expect score(tab) == "4 of 4" and tab.texts(css(".share")) == share
}

test "one suggestion can have a sour pair that's still together, and one that's newly so" {
  tab = open_with_tubes("F♯5 G5 E5 E♭5 F5", "E G F#")
  tab.click(apart)
  expect sour_now(tab) == "3 sour pairs hang now: F♯5 and G5; E♭5 and E5; F5 and F♯5."
  expect suggested(tab) == "F♯5 G5 E5 F5 E♭5"
  expect promises(tab) == [
    "This order would keep it at 2 of 2",
    "Still together: F♯5 and G5.",
    "Newly together: E5 and F5.",
  ]
}

test "the mallet goes on with the tune that it began, though the tune is moved" {
  tab = open_with_tune("E D C")
  for button in ["Play your tune", "Higher"] { tab.click(button) }
  expect shown(tab) == "F5 E♭5 C♯5"
  expect tab.texts("Play your tune") == ["Play"] and tab.is_visible("Stop playing")
  wait(2s)
  expect heard() == ["E5", "D5", "C5"]
}

test "a saved tune and a saved box that can't be read open empty and unticked" {
  tab = open_blank_tab()
  tab.store(:local, "tune", `{"text":"C E","shift":37}`)
  tab.store(:local, "semitones-apart", "maybe")
  tab.visit("/")
  show_tune_panel(tab)
  expect tab.value("Your tune") == "" and not tab.is_checked(apart)
}
