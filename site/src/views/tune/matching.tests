import test_tabs { css }
import ../../audio/speaker { Speaker }
import ../../helpers { SilentSpeaker, hung, open_with_tune, score, shown }

with test_tabs, Speaker = SilentSpeaker {}

test "a song's missing tubes are named, and hung in one press" {
  tab = open_with_tune("")
  tab.click("Amazing Grace")
  expect tab.is_visible("No tube sounds G4 or A4.") and tab.count(css(".missing")) == 4
  tab.click("Hang what's missing")
  expect hung(tab) == "C5 D5 E5 G5 A5 C6 G4 A4" and tab.count(css(".lacking")) == 0
}

test "the tubes that would make way for the missing ones are named first" {
  tab = open_with_tune("A F B")
  expect tab.texts(css(".lacking p")) == ["No tube sounds F5 or B5."]
  tab.type("Your tune", "A F B G4 A4")
  expect tab.is_visible("Hanging what's missing takes down G5, C6.")
  tab.type("Your tune", "A F B G4")
  expect tab.is_visible("Hanging what's missing takes down C6.")
  tab.click("Hang what's missing")
  expect hung(tab) == "C5 D5 E5 G5 A5 G4 F5 B5"
}

test "hanging what's missing doesn't change the tune" {
  tab = open_with_tune(each("G E G4 C", "B B4 F C"))
  earlier = shown(tab)
  tab.click("Hang what's missing")
  expect shown(tab) == earlier and tab.count(css(".missing")) == 0
}

test "notes that are out of reach keep their names, are marked, and can't be hung" {
  tab = open_with_tune("C4 E4 G4 C5 G4 E4 C4")
  expect shown(tab) == "C4 E4 G4 C5 G4 E4 C4" and score(tab) == "0 of 6"
  expect tab.texts(css(".out-of-reach")) == ["C4", "E4", "E4", "C4"]
  expect tab.is_visible("Out of reach: C4, E4. Tubes only go from G4 to G6.")
  expect tab.texts(css(".lacking > *")) == ["No tube sounds G4."]
}
