import test_tabs { css }
import ../../audio/speaker { Speaker }
import ../../helpers { SilentSpeaker, hung, open_with_tune, promises, score, shown, suggested }
import ../../rules/draft

with test_tabs, Speaker = SilentSpeaker {}

test "the example in README.md runs as shown" {
  tab = open_with_tune("C E A G")
  expect hung(tab) == "C5 D5 E5 G5 A5 C6" and shown(tab) == "C5 E5 A5 G5"
  expect tab.texts(css(".score")) == ["1 of 3 steps side by side"]
  expect suggested(tab) == "C5 D5 C6 G5 A5 E5"
    and promises(tab) == ["This order would make it 3 of 3"]
  tab.click("Hang them this way")
  expect hung(tab) == "C5 D5 C6 G5 A5 E5" and score(tab) == "3 of 3"
  expect tab.is_visible("No other order of these tubes does better.")
}

test "whichever of the panel's buttons is pressed, a typed tune is still saved" {
  tab = open_with_tune("C E A G4")
  tab.click("Higher")
  tab.click(css(".designing button", text: each(tab.texts(css(".job button")))))
  expect draft.from_saved(tab.stored(:local, "tune") else "")?.text == "C E A G4"
}
