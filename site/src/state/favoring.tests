import test_tabs { open_blank_tab, open_tab }
import ../audio/speaker { Speaker }
import ../helpers {
  SilentSpeaker, apart, open_tune_panel, open_with_tune, reload_to_tune_panel, shift_shown,
  show_tune_panel, shown,
}

with test_tabs, Speaker = SilentSpeaker {}

test "the tune is still there after a reload" {
  tab = open_with_tune("C E")
  reload_to_tune_panel(tab)
  expect tab.value("Your tune") == "C E"
}

test "a shift outlasts an edit, a song that's refused, a new key, Undo and a reload" {
  tab = open_with_tune("C E")
  tab.click("Higher")
  for text in ["la", "B4 E"] { tab.type("Your tune", text) }
  for button in ["Westminster", "Keep mine", "Hang tubes"] { tab.click(button) }
  tab.type("Key", "G")
  tab.click("Undo")
  reload_to_tune_panel(tab)
  expect shift_shown(tab) == "Up 1 semitone" and shown(tab) == "C5 F5"
}

test "emptying the text returns the shift to zero" {
  tab = open_with_tune("C E")
  tab.click("Higher")
  for text in [each("", " \n"), "C E"] { tab.type("Your tune", text) }
  expect shift_shown(tab) == "No shift" and shown(tab) == "C5 E5"
}

test "a tune from before there were shifts has none" {
  tab = open_with_tune("C E")
  tab.click("Higher")
  tab.store(:local, "tune", `"D G"`)
  reload_to_tune_panel(tab)
  expect shift_shown(tab) == "No shift" and shown(tab) == "D5 G5"
}

test "a saved tune and a saved box that can't be read open empty and unticked" {
  tab = open_blank_tab()
  tab.store(:local, "tune", `{"text":"C E","shift":37}`)
  tab.store(:local, "semitones-apart", "maybe")
  tab.visit("/")
  show_tune_panel(tab)
  expect tab.value("Your tune") == "" and not tab.is_checked(apart)
}

test "a tab that slept through another's typing doesn't erase that tune" {
  tab = open_tune_panel()
  tab.store(:local, "tune", `"C E A G"`, is_heard: false)
  if each(true, false) { tab.click("Westminster") } else { tab.press_in("Your tune", "d") }
  expect (tab.stored(:local, "tune") else "").contains("C E A G")
}

test "two tabs move one tune, and one that slept builds on what it missed" {
  tab = open_with_tune("C E")
  other = open_tab("/")
  show_tune_panel(other)
  other.click("Higher")
  tab.click("Higher")
  expect shown(tab) == "D5 F♯5" and shown(other) == "D5 F♯5"

  tab.store(:local, "tune", `{"text":"G A","shift":4}`, is_heard: false)
  tab.click("Higher")
  expect tab.value("Your tune") == "G A" and shift_shown(tab) == "Up 5 semitones"
}

test "edits and shifts that can't be saved still build on each other" {
  tab = open_with_tune("C E")
  tab.set_storage_full(true)
  tab.click("Higher")
  tab.type("Your tune", "F G")
  tab.click("Higher")
  expect shown(tab) == "G5 A5"
}
