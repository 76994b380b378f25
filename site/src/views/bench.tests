import test_tabs { css }
import ../audio/speaker { Speaker }
import ../helpers { SilentSpeaker, heard, hung, open_bench, open_porch }

with test_tabs, Speaker = SilentSpeaker {}

// An A5 is the 583.3 mm of an A4, divided by the root of 2.
test "the bench gives a tube's measurements, and the mallet's taps aren't recorded" {
  tab = open_bench()
  tab.click("Work on A5")
  expect tab.texts(css(".reading")) == ["880 Hz, ringing for 12.0 s"]
  expect tab.texts(css("label small"))
    == ["412 mm, which sounds A5", "92 mm from the top, or 22.4%"]
  tab.click("Tap it")
  expect heard() == ["A5", "A5"] and tab.count(css(".mallet")) == 2 and tab.is_visible("0 strikes")
}

// The middle moves 0.608 as far as the top, so the note lasts 1 / (1/12 + 2 × 0.608²) seconds.
test "a tube that's hung from its middle is damped, until it's put back at the sweet spot" {
  tab = open_bench()
  tab.click("Work on A5")
  tab.type("Hanging point", "500")
  expect tab.texts(css(".reading")) == ["880 Hz, ringing for 1.2 s"]
  expect tab.attribute(css(".marker"), "cx") == "115.2"
    and tab.attribute(css(".marker"), "cy") == "88.7"
  tab.click("Hang it at the sweet spot")
  expect Speaker.play.calls.map(call => call.args.tone.partials[0].seconds.to_fixed(1))
    == ["12.0", "1.2", "12.0"]
  expect tab.is_disabled("Hang it at the sweet spot")
}

test "shortening a tube raises it by semitones, and passes over the other tubes' notes" {
  tab = open_bench()
  tab.press_in("Length", "left")
  expect hung(tab) == "C♯5 D5 E5 G5 A5 C6"
  tab.press_in("Length", "left")
  expect hung(tab) == "E♭5 D5 E5 G5 A5 C6" and heard() == ["C♯5", "E♭5"]
  tab.click("Hang tubes")
  expect tab.attribute("Hang E♭5", "aria-pressed") == "true"
}

test "one Undo takes back a whole drag of a slider" {
  tab = open_bench()
  tab.point_at("Length", 200.0, 8.0)
  tab.pointer_down()
  for x in [150.0, 80.0, 1.0] { tab.point_at("Length", x, 8.0) }
  tab.pointer_up()
  expect hung(tab) == "G6 D5 E5 G5 A5 C6" and heard() == ["G6"]
  tab.click("Undo")
  expect hung(tab) == "C5 D5 E5 G5 A5 C6" and tab.is_disabled("Undo")
}

// The browser sends no change event for such a drag.
test "a slider that's dragged back to where it was leaves nothing to undo" {
  tab = open_bench()
  tab.point_at("Length", 200.0, 8.0)
  tab.pointer_down()
  tab.pointer_up()
  expect tab.is_enabled("Undo")
  tab.pointer_down()
  for x in [80.0, 200.0] { tab.point_at("Length", x, 8.0) }
  tab.pointer_up()
  tab.click("Undo")
  expect hung(tab) == "C5 D5 E5 G5 A5 C6" and tab.is_disabled("Undo")
}

test "if Undo takes away the tube on the bench, the first takes its place" {
  tab = open_porch()
  tab.click("Hang G4")
  tab.click("Cut and drill")
  tab.click("Work on G4")
  tab.click("Undo")
  expect tab.texts(css(".reading")) == ["523 Hz, ringing for 12.0 s"]
}

test "the porch shows a tube at its length, with its cord where it was drilled" {
  tab = open_bench()
  tab.type("Hanging point", "500")
  test_tabs.wait(200ms)

  // C5 hangs furthest back, so it's drawn first. Its middle is level with the striker, 350 mm down.
  expect (tab.attribute(css(".tube:first-of-type .metal"), "height") else "").starts_with("534.")
  expect tab.attribute(css(".tube:first-of-type .pin"), "d") == "M-17 350h4M13 350h4"
}
