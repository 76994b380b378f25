import test_tabs { css, wait }
import ../audio/speaker { Speaker }
import ../helpers { SilentSpeaker, open_porch }

with test_tabs, Speaker = SilentSpeaker {}

test "nothing is played until the sound is turned on, or after it's turned off" {
  tab = open_porch()
  tab.click("Brisk")
  wait(5s)
  expect Speaker.play.calls.is_empty() and tab.count(css(".glow")) > 0
  tab.click("Turn sound on")
  wait(5s)
  tab.click("Mute")
  played = Speaker.play.calls.size
  expect played > 5 and Speaker.turn_off.calls.size == 1

  tab.click("Gust")
  wait(5s)
  expect Speaker.play.calls.size == played and tab.is_visible("Turn sound on")
}

test "a first gust turns the sound on, plays the tubes' pitches, and ends in silence" {
  tab = open_porch()
  tab.click("Gust")
  wait(15s)
  pitches = Speaker.play.calls.map(call => call.args.tone.partials[0].hertz.to_fixed(0))
  expect pitches.size > 3
  expect pitches.all(pitch => pitch is "523" | "587" | "659" | "784" | "880" | "1047")
  wait(15s)
  expect Speaker.play.calls.size == pitches.size
}

// A browser may have suspended the sound meanwhile, and only `turn_on` brings it back.
test "a gust or a tap wakes the speaker, even if the sound was on already" {
  tab = open_porch()
  tab.click("Turn sound on")
  tab.click("Cut and drill")
  tab.click(each("Gust", "Tap it"))
  expect Speaker.turn_on.calls.size == 2
}

test "a browser that has no sound says so" {
  Speaker.turn_on.answer_next(false)
  tab = open_porch()
  tab.click("Turn sound on")
  expect tab.is_disabled("No sound here")
}

test "a tube that's hung again doesn't light up for an old blow" {
  tab = open_porch()
  tab.click("Gust")
  wait(15s)
  expect tab.count(css(".glow")) > 0
  tab.click("Hang C5")
  tab.click("Undo")
  expect tab.count(css(".glow")) == 0
}
