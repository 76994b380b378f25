fn played(struck: [Note]) -> List<Strike> { struck.map(note => Strike { note, speed: 100.0 }) }

test "an order's record goes on where it left off, and clearing another leaves it alone" {
  var book = Logbook()
  book.add([72, 74, 76], played([72, 74]))
  book.add([74, 72, 76], played([76]))
  book.add([72, 74, 76], played([74]))
  expect book.record_of([74, 72, 76]).strikes == [76]

  book.clear([74, 72, 76])
  expect book.record_of([74, 72, 76]) == Record()
  expect book.record_of([72, 74, 76]).strikes == [72, 74, 74]
}
