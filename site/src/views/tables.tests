import test_tabs { css }
import ../audio/speaker { Speaker }
import ../helpers { SilentSpeaker, heard, heard_pairs, open_porch, play_for }

with test_tabs, Speaker = SilentSpeaker {}

// Brass is the root of 3480 / 5050 as long as aluminum, whose A4 is 583.3 mm.
test "the cut list has each tube's figures in the chosen metal, in hanging order" {
  tab = open_porch()
  tab.click("Brass")
  for name in ["A4", "C5", "D5", "E5", "G5"] { tab.click("Hang {name}") }
  tab.click("Cut list")
  expect tab.texts(css("tbody tr")) == [
    "A5 880.0 Hz 342 mm 77 mm 9.0 s",
    "C6 1046.5 Hz 314 mm 70 mm 9.0 s",
    "A4 440.0 Hz 484 mm 108 mm 9.0 s",
  ]
}

test "the table of counts and the download are what the speaker played" {
  set_time_limit(120s)
  tab = open_porch()
  tab.click("All counts")
  expect tab.is_visible("No note has followed another yet.")
  tab.click("Close")
  play_for(tab, 6s)
  tab.click("All counts")
  expect tab.texts(css("tbody tr")).filter(row => row != "").sorted()
    == heard_pairs().map((pair, count) => "{pair.0} {pair.1} {count}").sorted()
  tab.click("Download the strikes in order")
  expect tab.downloads()[0].text() == "{heard().join(" ")}\n"
}
