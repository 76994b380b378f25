import json
import ../helpers { pentatonic }

test "every scale makes a chime, in every key" {
  (scale, key) = (each(Scale.all), each(notes.keys))
  expect Chime(scale, :steel, key: key).order() == scale.octave(key)
}

test "tubes are hung once each, until there are eight" {
  var chime = pentatonic()
  for note in [72, 67, 67, 69, 86] { chime.hang(note) }
  expect chime.order() == [72, 74, 76, 79, 81, 84, 67, 69]
}

test "tubes are taken down until there are three" {
  var chime = pentatonic()
  for note in [67, 74, 84, 72, 76] { chime.take_down(note) }
  expect chime.order() == [76, 79, 81]
}

test "a recut tube keeps its place and its hanging point, and can't take another's note" {
  var chime = pentatonic()
  chime.move_cord(74, 400)
  chime.recut(74, 76)
  chime.recut(74, 75)
  expect chime.order() == [72, 75, 76, 79, 81, 84]
  expect chime.tubes[1].hanging_point == 400
}

test "hanging points go with their tubes to a new order" {
  var chime = pentatonic()
  chime.move_cord(74, 400)
  chime.rehang([74, 67, 72])
  expect chime.tubes
    == [Tube { note: 74, hanging_point: 400 }, Tube { note: 67 }, Tube { note: 72 }]
}

test "an order with too few notes, or one of them twice, changes nothing" {
  var chime = pentatonic()
  chime.rehang([72, 74])
  chime.rehang([72, 74, 72])
  expect chime == pentatonic()
}

test "a saved chime reads back, unless it has been given two tubes of one note" {
  saved = json.encode(pentatonic())
  expect json.try_decode<Chime>(saved) == pentatonic()
  expect json.try_decode<Chime>(saved.replace("74", "72")) is none
}

test "a chime's key is saved with it" {
  chime = Chime(:blues, :brass, key: each(notes.keys))
  expect json.try_decode<Chime>(json.encode(chime)) == chime
}

test "a key that's as near either way is reached downward, if the tubes can go there" {
  var chime = pentatonic()
  expect chime.move_to(6) == 6
  chime.take_down(72)
  expect chime.move_to(6) == -6
}

test "a chime that has both G4 and G6 stays in its key" {
  var chime = pentatonic()
  chime.rehang([67, 72, 91])
  chime.set_key(each(notes.keys))
  expect chime.key == 0 and chime.order() == [67, 72, 91]
}

test "each change of key makes the first move that works, of 0, -1, 1, -2 and so on" (
  extra: List<Note>,
  chosen: List<Key>,
) {
  var chime = pentatonic()
  for note in extra { chime.hang(note) }
  moves = List.filled_by(25, size => size).flat_map(size => [-size, size])
  for key in chosen {
    order = chime.order()
    move = moves.first_where(it => {
      (chime.key + it).floor_mod(12) == key and order.all(note => 67 <= note + it <= 91)
    })

    chime.set_key(key)
    expect (chime.key == key) == (move is not none)
    expect chime.order() == order.map(note => note + (move else 0))
  }
}
