import test_tabs { css, wait }
import ../../audio/speaker { Speaker }
import ../../helpers { SilentSpeaker, heard, heard_pairs, open_with_tune, play_for, score }

with test_tabs, Speaker = SilentSpeaker {}

test "the wind's share counts the tune's steps in their own direction" {
  tab = open_with_tune("C D E")
  play_for(tab, 15s)
  played = heard().join(" ")
  in_tune = played.split_text("C5 D5").list().size + played.split_text("D5 E5").list().size - 2
  total = heard().size - 1
  expect tab.has_text(css(".share"), "({in_tune} of {total})")
  expect tab.has_text(css(".share"), " {(200 * in_tune + total) / (2 * total)}% ")
}

test "the score counts a step each time the tune has it, and the wind's share counts it once" {
  tab = open_with_tune("C D C")
  play_for(tab, 15s)
  share = tab.texts(css(".share"))
  in_tune = heard_pairs()[("C5", "D5")] + heard_pairs()[("D5", "C5")]
  expect score(tab) == "2 of 2" and tab.has_text(css(".share"), "({in_tune} of {heard().size - 1})")
  tab.type("Your tune", "C D C D C")
  expect score(tab) == "4 of 4" and tab.texts(css(".share")) == share
}

test "Play and the wind's share follow the shifted tune" {
  tab = open_with_tune("C D E")
  play_for(tab, 15s)
  (share, struck) = (tab.texts(css(".share")), heard().size)
  tab.type("Your tune", "B4 C# D#5")
  expect tab.texts(css(".share")) != share
  tab.click("Higher")
  expect tab.texts(css(".share")) == share
  tab.click("Play your tune")
  wait(2s)
  expect heard()[struck..] == ["C5", "D5", "E5"]
}
