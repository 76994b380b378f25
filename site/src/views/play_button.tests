import test_tabs { wait }
import ../audio/speaker { Speaker }
import ../helpers { SilentSpeaker, heard, open_with_tune, shown }

with test_tabs, Speaker = SilentSpeaker {}

test "the mallet plays the tune's hung notes in turn, until it's stopped" {
  tab = open_with_tune("E F D C")
  tab.click("Play your tune")
  wait(3s)
  expect heard() == ["E5", "D5", "C5"] and tab.is_visible("0 strikes")
  tab.click("Play your tune")
  tab.click("Stop your tune")
  wait(3s)
  expect heard() == ["E5", "D5", "C5", "E5"]
}

test "a note that's out of reach is a silent beat, though the press still wakes the speaker" {
  tab = open_with_tune("C4 E5 C7 D5")
  tab.click("Play your tune")
  expect heard().is_empty() and tab.is_visible("Mute")
  wait(1s)
  expect heard() == ["E5"]
  wait(2s)
  expect heard() == ["E5", "D5"]
}

test "the breeze waits for the mallet to finish" {
  tab = open_with_tune("CDEGA CDEGA CDEGA")
  tab.click("Play your tune")
  tab.click("Brisk")
  wait(6s)
  expect tab.is_visible("0 strikes")
  wait(6s)
  expect not tab.is_visible("0 strikes")
}

test "the mallet can still be stopped after its tune has been erased" {
  tab = open_with_tune("E D C")
  tab.click("Play your tune")
  tab.type("Your tune", "")
  tab.click("Stop playing")
  wait(3s)
  expect heard() == ["E5"]
}

test "the mallet goes on with the tune that it began, though the tune is moved" {
  tab = open_with_tune("E D C")
  for button in ["Play your tune", "Higher"] { tab.click(button) }
  expect shown(tab) == "F5 E♭5 C♯5"
  expect tab.texts("Play your tune") == ["Play"] and tab.is_visible("Stop playing")
  wait(2s)
  expect heard() == ["E5", "D5", "C5"]
}
