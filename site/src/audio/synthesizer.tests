import test_tabs { css, wait }
import ../helpers { open_porch }

// Pointing moves this test to Chromium, where a call that Web Audio refuses would panic.
test "a real browser takes more tones than there are voices" with test_tabs {
  set_time_limit(120s)
  tab = open_porch()
  tab.point_at(css(".scene"), 0.0, 750.0)
  tab.pointer_down()
  tab.pointer_up()
  tab.click("Brisk")
  wait(10s)
  tab.click("Mute")
  tab.click("Turn sound on")
  expect tab.is_visible("Mute")
}
