import random

test "the last tube is beside the first, and a repeated note isn't a step" {
  tune: List<Note> = [72, 79, 79, 76, 72, 74, 72, 67]
  expect steps(tune).size == 6
  expect side_by_side([72, 74, 76, 79], tune) == 4
}

test "nothing is suggested where no order does better" {
  expect suggest([72, 74, 76, 79], []) is none
  expect suggest([72, 74, 76, 79], [72, 72, 67, 69]) is none
  expect suggest([72, 74, 76, 79], [72, 74, 76, 72]) is none
  expect suggest([72, 74, 76], [76, 72, 74, 76]) is none
}

test "of the best orders, the suggestion is one that disturbs few tubes" {
  expect suggest([72, 74, 76, 79, 81, 84], [84, 72, 79]) == some([72, 79, 76, 74, 81, 84])
}

// Every order, made by putting one note in each gap of the others' orders.
fn all_orders(hung: [Note]) -> List<List<Note>> {
  first = hung.first() else return [[]]
  all_orders(hung[1..]).flat_map(rest => {
    List.filled_by(rest.size + 1, gap => rest[..gap] + [first] + rest[gap..])
  })
}

test "no order beats the suggestion" {
  var rng = random.new(each(0..6))
  order = rng.sample(notes.all(), each(3..=8))
  tune = List.filled_by(20, _ => order[rng.below(order.size)])
  suggested = suggest(order, tune) else order
  expect all_orders(order).map(other => side_by_side(other, tune)).max()
    == side_by_side(suggested, tune)
}

test "a step that's out of reach counts, and no order joins it or the notes on each side" {
  expect steps([72, 60, 60, 76, 168, -25]).size == 4
  expect side_by_side([72, 74, 76, 79], [72, 60, 74, 92, 76]) == 0
  expect suggest([72, 74, 76, 79], [72, 60, 76, 168, -25]) is none
}

fn as_tuples(pairs: [SourPair]) -> List<(Note, Note)> {
  pairs.map(pair => (pair.lower, pair.upper))
}

test "a sour pair is side by side and just one semitone apart, either way round" {
  expect as_tuples(sour_pairs([72, 74, 75, 80, 79, 84])) == [(74, 75), (79, 80)]
  expect as_tuples(sour_pairs([77, 78, 79, 84])) == [(77, 78), (78, 79)]
  expect as_tuples(sour_pairs([76, 79, 72, 83, 77])) == [(76, 77)]
  expect sour_pairs([72, 85, 73, 79]).is_empty()
}

test "a sour pair is kept though it's turned round, and one that's parted isn't listed" {
  left = sour_pairs_left([78, 79, 76, 75, 77], [79, 78, 76, 77, 75])
  expect as_tuples(left.kept) == [(78, 79)] and as_tuples(left.made) == [(76, 77)]
}

test "semitones aren't parted for a tune with no steps, but are for steps that no order joins" {
  expect suggest([76, 77, 79, 84], [], keeps_apart: true) is none
  expect suggest([76, 77, 79, 84], [79, 79], keeps_apart: true) is none
  expect suggest([76, 77, 79, 84], [60, 74], keeps_apart: true) == some([76, 79, 77, 84])
}

test "semitones aren't parted if that would lower the score" {
  expect suggest([76, 77, 79, 84], [76, 77], keeps_apart: true) is none
}

// Tubes from a narrow range, so that many are a semitone apart, and a tune that mostly uses them.
fn crowded_case(seed: Int, tube_count: Size) -> (List<Note>, List<Pitch>) {
  var rng = random.new(seed)
  pool = rng.sample(notes.all()[..10], tube_count + 1)
  tune = List.filled_by([2, 3, 6, 20][seed % 4], _ => Int(pool[rng.below(pool.size)]))
  (pool[..tube_count], tune)
}

fn plain_rank(order: [Note], tune: [Pitch]) -> (Int, Int) {
  (-order.count(note => are_neighbors(order, note, note + 1)), side_by_side(order, tune))
}

fn unmoved(other: [Note], order: [Note]) -> Int {
  order.count(note => other.find(note) == order.find(note))
}

test "with semitones kept apart, the suggestion is the best that loses no steps, and moves least" {
  (order, tune) = crowded_case(each(0..12), each(3..=8))
  suggested = suggest(order, tune, keeps_apart: true)
  chosen = suggested else order
  best = all_orders(order[1..])
    .map(rest => order[..1] + rest)
    .filter(other => side_by_side(other, tune) >= side_by_side(order, tune))
    .filter(other => other == order or tune.any(note => note != tune[0]))
    .map(other => (plain_rank(other, tune), unmoved(other, order)))
    .max()

  expect best == some((plain_rank(chosen, tune), unmoved(chosen, order)))
  expect (suggested is none) == (chosen == order)
}

// Of two orders that tie in all else, the one that's earlier in this list is suggested. Each place
// keeps its own tube first, and then swaps with each later place in turn.
fn orders_in_turn(order: [Note], settled: Size) -> List<List<Note>> {
  if settled == order.size { return [order] }
  var found = List<List<Note>>()
  for place in settled..order.size {
    var swapped: List<Note> = copy order
    swapped.swap(settled, place)
    found.append(orders_in_turn(swapped, settled + 1))
  }

  found
}

test "unless semitones are kept apart, a suggestion goes by steps alone, down to the last tie" {
  (order, tune) = crowded_case(each(0..12), each(3..=8))
  best = orders_in_turn(order, 1)
    .sorted_by(other => (-side_by_side(other, tune), -unmoved(other, order)))[0]

  expect suggest(order, tune) == if best == order { none } else { some(best) }
}
