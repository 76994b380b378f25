import test_tabs { BrowserTab, css, wait }
import ../helpers { open_porch }

with test_tabs

// How far the sail has swung to the right. Its transform begins "translate(X Y)".
fn sail_x(tab: BrowserTab) -> F64 {
  transform = tab.attribute(css(".sail"), "transform") else ""
  transform.replace("translate(", "").cut(' ').0.to_float() else panic("the sail has no place")
}

test "a sweep of the pointer swings the sail the same way" {
  way = each(-1.0, 1.0)
  tab = open_porch()
  for step in -2..=2 { tab.point_at(css(".scene"), way * 70.0 * F64(step), 750.0) }
  wait(400ms)
  expect way * sail_x(tab) > 10.0
}

test "the sail hangs still until the Gust button is pressed" {
  tab = open_porch()
  wait(5s)
  expect sail_x(tab).abs() < 1.0
  tab.click("Gust")
  expect test_tabs.becomes_true(2s, () => sail_x(tab).abs() > 10.0)
}
