test "there's room for all of one tube's counts, even with five digits" {
  order = notes.all()[..each(3..=8)]
  from = each(order)
  count = each(9, 999, 99_999)
  expect place(order.map(to => Arrow { from, to, count }), order).size == order.size
}

// With six tubes, the second is straight above the third.
test "two long counts that would run together are moved apart" {
  arrows: List<Arrow> = [
    Arrow { from: 74, to: 76, count: 1200 },
    Arrow { from: 76, to: 74, count: 1100 },
  ]
  centers = place(arrows, [72, 74, 76, 79, 81, 84]).values()
  apart = centers[0] - centers[1]
  expect apart.x.abs() >= 36.0 or apart.y.abs() >= 18.0
}
