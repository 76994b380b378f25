import random

test "the last tube is beside the first, and a repeated note isn't a step" {
  tune: List<Note> = [72, 79, 79, 76, 72, 74, 72, 67]
  expect steps(tune).size == 6
  expect side_by_side([72, 74, 76, 79], tune) == 4
}

test "nothing is suggested where no order does better" {
  expect suggest([72, 74, 76, 79], []) is none
  expect suggest([72, 74, 76, 79], [72, 72, 67, 69]) is none
  expect suggest([72, 74, 76, 79], [72, 74, 76, 72]) is none
  expect suggest([72, 74, 76], [76, 72, 74, 76]) is none
}

test "of the best orders, the suggestion is one that disturbs few tubes" {
  expect suggest([72, 74, 76, 79, 81, 84], [84, 72, 79]) == some([72, 79, 76, 74, 81, 84])
}

// Every order, made by putting one note in each gap of the others' orders.
fn all_orders(hung: [Note]) -> List<List<Note>> {
  first = hung.first() else return [[]]
  all_orders(hung[1..]).flat_map(rest => {
    List.filled_by(rest.size + 1, gap => rest[..gap] + [first] + rest[gap..])
  })
}

test "no order beats the suggestion" {
  var rng = random.new(each(0..6))
  order = rng.sample(notes.all(), each(3..=8))
  tune = List.filled_by(20, _ => order[rng.below(order.size)])
  suggested = suggest(order, tune) else order
  expect all_orders(order).map(other => side_by_side(other, tune)).max()
    == side_by_side(suggested, tune)
}

test "a step that's out of reach counts, and no order joins it or the notes on each side" {
  expect steps([72, 60, 60, 76, 168, -25]).size == 4
  expect side_by_side([72, 74, 76, 79], [72, 60, 74, 92, 76]) == 0
  expect suggest([72, 74, 76, 79], [72, 60, 76, 168, -25]) is none
}

test "a sour pair is side by side and just one semitone apart, either way round" {
  expect sour_pairs([72, 74, 75, 80, 79, 84]) == [74, 79]
  expect sour_pairs([77, 78, 79, 84]) == [77, 78]
  expect sour_pairs([76, 79, 72, 83, 77]) == [76]
  expect sour_pairs([72, 85, 73, 79]).is_empty()
}
