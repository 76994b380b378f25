import test_tabs { css, wait }
import ../audio/speaker { Speaker }
import ../helpers { SilentSpeaker, heard, open_bench, open_with_tune }

with test_tabs, Speaker = SilentSpeaker {}

test "the mallet waits for a speaker that's slow to wake, and then keeps its pace" {
  (control, first, both) = each(("Tap it", "C5", "C5"), ("Play your tune", "E5", "E5 D5"))
  tab = open_with_tune("E D")
  if control == "Tap it" { tab.click("Cut and drill") }
  for _ in 0..100 { Speaker.is_awake.answer_next(false) }
  tab.click(control)
  wait(900ms)
  expect heard().is_empty()
  wait(300ms)
  expect heard() == [first]
  wait(450ms)
  expect heard().join(" ") == both
}

test "a tune waits only once for a speaker that never wakes"
    with Speaker = SilentSpeaker { wakes: false } {
  tab = open_with_tune("E D C")
  tab.click("Play your tune")
  wait(3s)
  expect tab.count(css(".glow")) == 3 and tab.is_visible("Stop playing")
  wait(500ms)
  expect not tab.is_visible("Stop playing")
}

test "a tap while the sound is muted shows at once, and isn't heard or recorded"
    with Speaker = SilentSpeaker { wakes: each(true, false) } {
  tab = open_bench()
  for button in ["Turn sound on", "Mute", "Tap it"] { tab.click(button) }
  expect tab.count(css(".mallet")) == 1
  wait(3s)
  expect heard().is_empty() and tab.is_visible("0 strikes") and tab.is_visible("Turn sound on")
}

test "a tap waits two seconds for a speaker that never wakes, and asks again as it hits"
    with Speaker = SilentSpeaker { wakes: false } {
  tab = open_bench()
  tab.click("Tap it")
  wait(1.9s)
  expect tab.count(css(".mallet")) == 0 and Speaker.turn_on.calls.size == 1
  wait(300ms)
  expect tab.count(css(".mallet")) == 1 and Speaker.turn_on.calls.size == 2
}

test "a tap that's waiting is dropped when another click asks for the sound"
    with Speaker = SilentSpeaker { wakes: false } {
  tab = open_bench()
  tab.click("Tap it")
  wait(1s)
  for button in ["Mute", "Turn sound on"] { tab.click(button) }
  wait(3s)
  expect tab.count(css(".mallet")) == 0
}

test "a tune that's waiting outlasts a later tap, which its own note drops"
    with Speaker = SilentSpeaker { wakes: false } {
  tab = open_with_tune("E D")
  for button in ["Play your tune", "Cut and drill"] { tab.click(button) }
  wait(200ms)
  tab.click("Tap it")
  wait(4s)
  expect heard() == ["E5", "D5"]
}
