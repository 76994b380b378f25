fn record_of(strikes: [Note]) -> Record {
  var record = Record()
  for note in strikes { record.add(note) }
  record
}

test "it takes two strikes to make an arrow" {
  expect record_of([]).arrows().is_empty()
  expect record_of([72]).arrows().is_empty()
}

test "arrows have a direction, a tube can follow itself, and the most frequent comes first" {
  expect record_of([74, 72, 74, 74, 76, 72, 74]).arrows() == [
    Arrow { from: 72, to: 74, count: 2 },
    Arrow { from: 74, to: 72, count: 1 },
    Arrow { from: 74, to: 74, count: 1 },
    Arrow { from: 74, to: 76, count: 1 },
    Arrow { from: 76, to: 72, count: 1 },
  ]
}

test "a favorite is four notes that have come more than once" {
  expect record_of([72, 74, 76, 79, 72, 74, 76]).favorites().is_empty()
  expect record_of([72, 74, 76, 79, 72, 74, 76, 79, 81, 81, 81, 81, 81, 81]).favorites() == [
    Phrase { melody: [81, 81, 81, 81], count: 3 },
    Phrase { melody: [72, 74, 76, 79], count: 2 },
  ]
}
