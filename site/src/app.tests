import test_tabs { becomes_true, css, open_blank_tab, wait }
import ./audio/speaker { Speaker }
import ./helpers { SilentSpeaker, open_porch, show_tune_panel }

with test_tabs, Speaker = SilentSpeaker {}

test "the fullest chime fits a phone, a tablet and a small laptop" {
  set_time_limit(120s)
  tab = open_porch()
  tab.resize(each(360, 768, 1060), 740)
  tab.type("Scale", "Dorian")
  for job in [
    "Hang tubes",
    "Cut and drill",
    "Favor a tune",
    "Amazing Grace",
    "Keep semitones apart",
  ] {
    tab.click(job)
    expect not tab.overflows_horizontally(css("html, .panel"))
  }
}

test "on a phone, the offer is above the suggested order, and the widest shift fits" {
  tab = open_porch()
  tab.resize(360, 740)
  tab.store(:local, "tune", `{"text":"C E A G E C Db0","shift":-36}`)
  show_tune_panel(tab)
  expect tab.is_visible("Down 36 semitones") and not tab.overflows_horizontally(css("html, .panel"))
  tab.type("Your tune", "C E A G E C C6")
  expect tab.bounding_box(css(".offer")).y < tab.bounding_box(css(".suggestion")).y
}

test "a finger's sweep plays the chime" {
  tab = open_porch()
  tab.finger_down(css(".scene"), -140.0, 750.0)
  tab.finger_move(css(".scene"), 200.0, 750.0)
  tab.finger_up()
  expect becomes_true(4s, () => not tab.is_visible("0 strikes"))
}

test "a light breeze plays from the start, except for someone who wants less motion" {
  wants_less = each(false, true)
  tab = open_blank_tab()
  tab.set_reduced_motion(wants_less)
  tab.visit("/")
  tab.set_frame_rate(10)
  wait(4s)
  expect tab.is_visible("0 strikes") == wants_less
}

test "a hidden tab saves up no strikes for its return" {
  tab = open_porch()
  tab.click("Brisk")
  tab.hide()
  wait(10m)
  tab.show()
  wait(200ms)
  expect tab.is_visible("0 strikes")
}

test "random use never breaks the page" {
  set_time_limit(180s)
  tab = open_porch()
  tab.set_frame_rate(2)
  tab.run_random_steps(60)
}
