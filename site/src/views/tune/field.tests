import test_tabs { css }
import ../../audio/speaker { Speaker }
import ../../helpers { SilentSpeaker, open_with_tune, reload_to_tune_panel, shown }

with test_tabs, Speaker = SilentSpeaker {}

const how_to_write = "A note is a letter from A to G. Write the letter, at most one sharp or flat, and then the octave, as in Eb5."

const too_long =
  "Only the words that end within the first 400 characters are read. The rest is left out."

// Each word has the notes that it spells, and the gap that follows it. Some of their characters
// take several bytes, and so does the arrow that pads the text.
const sliding_words: List<(Text, Text, Text)> = [
  ("E♭5", "E♭5", ","),
  ("la🎵", "", " \n"),
  ("EDC6", "E5 D5 C6", "\u{a0}"),
  ("G", "G5", " - "),
]

test "a semicolon, a slash and an en dash separate notes, but a colon doesn't" {
  tab = open_with_tune("C;E/G–A")
  expect shown(tab) == "C5 E5 G5 A5" and tab.count(css(".job .warning")) == 0
  tab.type("Your tune", "C:E G")
  expect shown(tab) == "G5" and tab.texts(css(".job .warning")) == ["Skipped “C:E”. {how_to_write}"]
}

test "a typo, a single note and a tune of too many notes are each explained" {
  tab = open_with_tune("C la C")
  expect tab.is_visible("Skipped “la”. {how_to_write}")
  expect tab.count(css(".score")) == 0 and tab.has_text(css(".job"), "two or more different notes")
  tab.type("Your tune", "C D E F G A B C6 D6")
  expect tab.is_visible("This tune needs more than the chime's 8 hooks.")
}

test "a flat after its octave is skipped, and the warning shows how to write it" {
  tab = open_with_tune("C5 E5b G5")
  expect shown(tab) == "C5 G5"
  expect tab.texts(css(".skipped")) == ["Skipped “E5b”. {how_to_write}"]
}

test "a long paste stays in the field, and the words past the limit are left out with a warning" {
  set_time_limit(120s)
  text = "C5 ".repeat(132) + "G5 Eb5 A5"
  tab = open_with_tune("")
  tab.paste("Your tune", text)
  if each(false, true) { reload_to_tune_panel(tab) }
  expect tab.value("Your tune").size == 405 and tab.value("Your tune") == text
  expect shown(tab) == "C5 ".repeat(132) + "G5" and tab.is_visible(too_long)

  tab.press_in("Your tune", "ctrl+end")
  for _ in 0..5 { tab.press("backspace") }
  expect tab.value("Your tune") == text.first_chars(400)
  expect shown(tab) == "C5 ".repeat(132) + "G5 E5" and not tab.is_visible(too_long)
}

test "a very long paste leaves its warning in the window" {
  tab = open_with_tune("")
  tab.paste("Your tune", "C5 ".repeat(3000))
  warning = tab.bounding_box(css(".job p", text: too_long))
  expect 0.0 < warning.y and warning.y + warning.height < 800.0
}

test "wherever the limit falls, each word is read whole or left out with a warning" {
  set_time_limit(120s)
  tab = open_with_tune("")
  for padding in 380..=401 {
    var text = "→".repeat(padding), read = List<Text>(), skipped = List<Text>()
    var is_any_left_out = false
    for (word, spelled, gap) in sliding_words {
      text += word
      if text.char_count() > 400 {
        is_any_left_out = true
      } else if spelled.is_empty() {
        skipped.push("Skipped “{word}”. {how_to_write}")
      } else {
        read.push(spelled)
      }

      text += gap
    }

    tab.type("Your tune", "")
    tab.paste("Your tune", text)
    expect shown(tab) == read.join(" ") and tab.texts(css(".skipped")) == skipped
    expect tab.is_visible(too_long) == is_any_left_out
    expect tab.value("Your tune") == text
  }
}

test "a song asks before it replaces someone's own tune" {
  (answer, kept) = each(("Keep mine", "C E A G"), ("Replace it", Song.westminster.text))
  tab = open_with_tune("C E A G")
  tab.click("Westminster")
  expect tab.stored(:local, "tune") == `"C E A G"`
  tab.click(answer)
  expect tab.value("Your tune") == kept
}

test "one song's tubes don't change the next song" {
  tab = open_with_tune("")
  for button in ["Amazing Grace", "Hang what's missing", "Oh! Susanna"] { tab.click(button) }
  expect shown(tab) == "C5 D5 E5 G5 G5 A5 G5 E5 C5 D5 E5 E5 D5 C5 D5"
}
