import test_tabs { BrowserTab, css, open_tab }
import ../../audio/speaker { Speaker }
import ../../helpers {
  SilentSpeaker, apart, hung, open_with_tune, promises, reload_to_tune_panel, score,
  show_tune_panel, store_chime, suggested, tune_of,
}
import ../../rules/chime { Chime }

with test_tabs, Speaker = SilentSpeaker {}

const hirajoshi = "C5 D5 E♭5 G5 A♭5 C6"

const none_sweeter = "No other order of these tubes has fewer sour pairs and at least this score."

const none_higher = "No other order of these tubes has a higher score and no sour pair."

fn open_with_tubes(tubes: Str, text: Str) -> BrowserTab {
  var saved = Chime(:hirajoshi, :aluminum)
  saved.rehang(tune_of(tubes, []).notes.filter_map(pitch => Note.of(pitch)))
  tab = open_with_tune(text)
  store_chime(tab, saved)
  expect hung(tab) == tubes
  tab
}

fn sour_now(tab: BrowserTab) -> Text? { tab.texts(css(".sour")).first() }

test "the sour pairs are named while the box is ticked, with or without a tune, and no tube moves" {
  (tubes, words) = each(
    (hirajoshi, "2 sour pairs hang now: D5 and E♭5; G5 and A♭5."),
    ("E5 G5 C5 B5 F5", "1 sour pair hangs now: E5 and F5."),
    ("E5 G5 F5 C6", "No sour pair hangs now."),
  )
  tab = open_with_tubes(tubes, each("", "E G C"))
  expect not tab.is_checked(apart) and sour_now(tab) is none
  tab.click(apart)
  expect sour_now(tab) == words and hung(tab) == tubes and tab.is_disabled("Undo")
  tab.click(apart)
  expect sour_now(tab) is none
}

test "an order that parts sour pairs is suggested though it gains no step, and can be undone" {
  tab = open_with_tubes(hirajoshi, "C D C")
  expect score(tab) == "2 of 2" and suggested(tab) == ""
  tab.click(apart)
  expect sour_now(tab) == "2 sour pairs hang now: D5 and E♭5; G5 and A♭5."
  expect suggested(tab) == "C5 D5 G5 E♭5 A♭5 C6"
  expect promises(tab) == ["This order would keep it at 2 of 2", "It would have no sour pair."]

  tab.click("Hang them this way")
  expect hung(tab) == "C5 D5 G5 E♭5 A♭5 C6" and score(tab) == "2 of 2"
  expect sour_now(tab) == "No sour pair hangs now." and suggested(tab) == ""
  tab.click("Undo")
  expect hung(tab) == hirajoshi and tab.is_checked(apart)
  reload_to_tune_panel(tab)
  expect hung(tab) == hirajoshi and tab.is_checked(apart)
}

test "the box chooses between two orders with the same score" {
  tab = open_with_tubes(hirajoshi, "C Eb D G C")
  expect score(tab) == "1 of 4" and suggested(tab) == "C5 E♭5 D5 G5 A♭5 C6"
  expect promises(tab) == ["This order would make it 3 of 4"]
  tab.click(apart)
  expect suggested(tab) == "C5 G5 D5 C6 A♭5 E♭5"
  expect promises(tab) == ["This order would make it 3 of 4", "It would have no sour pair."]
  tab.click(apart)
  expect suggested(tab) == "C5 E♭5 D5 G5 A♭5 C6"
}

test "fewer sour pairs come before more steps" {
  tab = open_with_tubes(hirajoshi, "C G D Eb Ab")
  expect score(tab) == "1 of 4" and suggested(tab) == "C5 G5 D5 E♭5 A♭5 C6"
  expect promises(tab) == ["This order would make it 4 of 4"]
  tab.click(apart)
  expect promises(tab) == ["This order would make it 3 of 4", "It would have no sour pair."]
  tab.click("Hang them this way")
  expect score(tab) == "3 of 4" and tab.texts(css(".job .success")) == [none_higher]
}

test "a sour pair of the last tube and the first is parted" {
  tab = open_with_tubes("E5 G5 C5 B5 F5", "E G C")
  tab.click(apart)
  expect suggested(tab) == "E5 G5 C5 F5 B5"
  expect promises(tab) == ["This order would keep it at 2 of 2", "It would have no sour pair."]
}

test "a sour pair that the suggestion can't part is named as still together" {
  tab = open_with_tubes("F5 F♯5 G5 C6", "G F C")
  tab.click(apart)
  expect sour_now(tab) == "2 sour pairs hang now: F5 and F♯5; F♯5 and G5."
  expect score(tab) == "1 of 2" and suggested(tab) == "F5 G5 F♯5 C6"
  expect promises(tab) == ["This order would make it 2 of 2", "Still together: F♯5 and G5."]
}

test "a sour pair that takes another's place isn't named as still together" {
  tab = open_with_tubes("F5 F♯5 C6 G5", "F# G")
  tab.click(apart)
  expect sour_now(tab) == "1 sour pair hangs now: F5 and F♯5."
  expect promises(tab) == ["This order would make it 1 of 1", "Newly together: F♯5 and G5."]
}

test "one suggestion can have a sour pair that's still together, and one that's newly so" {
  tab = open_with_tubes("F♯5 G5 E5 E♭5 F5", "E G F#")
  tab.click(apart)
  expect sour_now(tab) == "3 sour pairs hang now: F♯5 and G5; E♭5 and E5; F5 and F♯5."
  expect suggested(tab) == "F♯5 G5 E5 F5 E♭5"
  expect promises(tab) == [
    "This order would keep it at 2 of 2",
    "Still together: F♯5 and G5.",
    "Newly together: E5 and F5.",
  ]
}

test "a sour pair stays together if parting it would lower the score" {
  tab = open_with_tubes(hirajoshi, "D Eb")
  tab.click(apart)
  expect promises(tab) == ["This order would keep it at 1 of 1", "Still together: D5 and E♭5."]
  tab.click("Hang them this way")
  expect score(tab) == "1 of 1" and suggested(tab) == "" and tab.is_visible(none_sweeter)
}

test "three tubes can't part a sour pair" {
  tab = open_with_tubes("E5 F5 G5", "E G")
  tab.click(apart)
  expect sour_now(tab) == "1 sour pair hangs now: E5 and F5."
  expect suggested(tab) == "" and tab.is_visible(none_sweeter)
}

test "tubes with no semitones get the same suggestion, ticked or not" {
  tab = open_with_tune("C E G C6 G E C")
  unticked = suggested(tab)
  tab.click(apart)
  expect suggested(tab) == unticked and tab.is_visible("This order would make it 6 of 6")
}

test "a tune with no steps gets no suggestion with the box ticked" {
  tab = open_with_tubes(hirajoshi, each("", "C C"))
  tab.click(apart)
  expect tab.count(css(".suggestion, .job .success")) == 0
}

test "the box outlasts edits, a song, a new scale, Undo and a reload" {
  tab = open_with_tune("C E")
  tab.click(apart)
  for text in ["D G", ""] { tab.type("Your tune", text) }
  for button in ["Westminster", "Higher", "Hang tubes"] { tab.click(button) }
  for scale in ["Major", "Blues"] { tab.type("Scale", scale) }
  tab.click("Undo")
  if each(false, true) { tab.reload() }
  show_tune_panel(tab)
  expect tab.is_checked(apart) and sour_now(tab) == "2 sour pairs hang now: E5 and F5; B5 and C6."
}

test "two tabs share the box" {
  tab = open_with_tune("C E")
  other = open_tab("/")
  show_tune_panel(other)
  other.click(apart)
  expect tab.is_checked(apart)
  tab.click(apart)
  expect not other.is_checked(apart)
}

test "the box works when it can't be saved" {
  tab = open_with_tune("C E")
  tab.set_storage_full(true)
  for control in [apart, "Hang tubes"] { tab.click(control) }
  show_tune_panel(tab)
  expect tab.is_checked(apart) and sour_now(tab) == "No sour pair hangs now."
}
