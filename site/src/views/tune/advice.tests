import test_tabs { css }
import ../../audio/speaker { Speaker }
import ../../helpers { SilentSpeaker, hung, open_porch, open_with_tune, show_tune_panel }

with test_tabs, Speaker = SilentSpeaker {}

// Only the steps to and from G are side by side at first. Moving D from between C and E, and
// swapping A and G, joins all but the last step, since E can't have three neighbors.
test "a suggestion gives what it promised when it's taken, and can be undone" {
  tab = open_with_tune("C E E A G A E C E G")
  expect tab.texts(css(".score")) == ["3 of 8 steps side by side"]
  expect tab.texts(css(".joined")) == ["G5", "A5", "G5"]
  expect tab.is_visible("This order would make it 7 of 8")
  promised = tab.texts(css(".suggestion .note-chip")).join(" ")

  tab.click("Hang them this way")
  expect hung(tab) == promised and tab.count(css(".joined")) == 7
  expect tab.texts(css(".score")) == ["7 of 8 steps side by side"]
  expect tab.is_visible("No other order of these tubes does better.")
  tab.click("Undo")
  expect tab.texts(css(".score")) == ["3 of 8 steps side by side"]
}

// "C" has to mean C5 in both orders, although C6 hangs before it at first.
test "a suggestion keeps its promise when two tubes share a letter, and keeps a drilled hole" {
  tab = open_porch()
  for _ in 0..2 { tab.click("Hang C5") }
  tab.click("Cut and drill")
  tab.click("Work on C5")
  tab.type("Hanging point", "500")
  show_tune_panel(tab)
  tab.type("Your tune", "G C A C G")
  expect hung(tab) == "D5 E5 G5 A5 C6 C5"
  expect tab.texts(css(".score")) == ["0 of 4 steps side by side"]
  expect tab.is_visible("This order would make it 4 of 4")

  tab.click("Hang them this way")
  expect tab.texts(css(".score")) == ["4 of 4 steps side by side"]
  tab.click("Cut and drill")
  tab.click("Work on C5")
  expect tab.value("Hanging point") == "500"
}
