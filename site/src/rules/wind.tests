test "a gust blows the way that it was fanned, and dies away" {
  var wind = Wind { breeze: :still }
  expect wind.blowing().length() == 0.0
  wind.fan(Vector { x: -2.0 })
  expect wind.blowing() == Vector { x: -2.0 }
  wind.advance(10.0)
  expect wind.blowing().length() < 0.001
}

test "frantic fanning makes no more than the strongest gust" {
  var wind = Wind { breeze: :still }
  for _ in 0..100 { wind.fan(Vector { y: 50.0 }) }
  expect wind.blowing() == Vector { y: 3.0 }
}

test "fanning back the other way turns the gust round, and builds it up" {
  var wind = Wind { breeze: :still }
  wind.fan(Vector { x: 1.0 })
  for _ in 0..8 { wind.fan(Vector { x: -0.125 }) }
  expect wind.blowing() == Vector { x: -2.0 }
}

test "a gentle sweep to the left blows left, a minute after one to the right" {
  var wind = Wind { breeze: :still }
  wind.fan(Vector { x: 1.0 })
  wind.advance(60.0)
  for _ in 0..5 { wind.fan(Vector { x: -0.05 }) }
  expect wind.blowing().x.to_fixed(2) == "-0.25"
}

// The strength is from 0.01 to 2.56.
fn push_of(way: u8, strength: u8) -> Vector { heading(F64(way)) * ((F64(strength) + 1.0) / 100.0) }

test "once any gusts have died away, the next blows just as it's fanned" (
  earlier: List<(u8, u8)>,
  latest: (u8, u8),
) {
  var wind = Wind { breeze: :still }
  for (way, strength) in earlier { wind.fan(push_of(way, strength)) }
  wind.advance(15.0)
  push = push_of(latest.0, latest.1)
  wind.fan(push)
  expect (wind.blowing() - push).length() < push.length() / 100.0
}
