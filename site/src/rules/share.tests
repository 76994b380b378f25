const played: List<Arrow> = [
  Arrow { from: 72, to: 74, count: 4 },
  Arrow { from: 74, to: 72, count: 2 },
  Arrow { from: 72, to: 72, count: 1 },
  Arrow { from: 74, to: 76, count: 1 },
]

test "a step counts once and in its own direction, and a repeated note isn't one" {
  share = Share.of(played, arranging.steps([72, 72, 74, 79, 72, 74]))
  expect share == Share { in_tune: 4, total: 8 } and share?.percent() == 50.0
}

test "there's no share until one note has followed another" {
  expect Share.of([], arranging.steps([72, 74])) is none
}
