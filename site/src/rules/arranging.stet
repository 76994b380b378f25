// Finds the hanging order that puts most of a tune's consecutive notes side by side.
import ./notes { Note }

// The order is a circle, so its last tube is beside its first.
pub fn are_neighbors(order: [Note], a: Note, b: Note) -> Bool {
  claim result == any i in 0..order.size {
    any j in 0..order.size {
      order[i] == a and order[j] == b and ((i - j).abs() == 1 or (i - j).abs() == order.size - 1)
    }
  }

  for place, note in order {
    next = if place + 1 < order.size { order[place + 1] } else { order[0] }
    if (note == a and next == b) or (note == b and next == a) { return true }
  }

  false
}

// A step is a move from one note of a tune to the next.
pub data Step { from: Note, to: Note }

// A note that's repeated is the same tube again in any order, so it isn't a step.
pub fn steps(tune: [Note]) -> List<Step> {
  var found = List<Step>()
  for at in 1..tune.size {
    if tune[at - 1] != tune[at] { found.push(Step { from: tune[at - 1], to: tune[at] }) }
  }

  found
}

// How many of the tune's steps are between tubes that hang side by side.
pub fn side_by_side(order: [Note], tune: [Note]) -> Int {
  claim result == range_list(1, tune.size).count(at => {
    tune[at - 1] != tune[at] and are_neighbors(order, tune[at - 1], tune[at])
  })

  var count = 0
  for at in 1..tune.size {
    if tune[at - 1] != tune[at] and are_neighbors(order, tune[at - 1], tune[at]) { count += 1 }
  }

  count
}

// A better order for the same tubes, or none if the search finds that there isn't one.
pub fn suggest(order: [Note], tune: [Note]) -> List<Note>? {
  claim if result is some(better) { side_by_side(better, tune) > side_by_side(order, tune) }

  // Taking a suggestion never loses a tube or doubles one.
  claim if result is some(better) { is_permutation(better, order) }

  // Turning the whole circle changes nothing, so the first tube stays where it is.
  best = best_order(order, settled: 1, judge: Judge(order, tune))
  if side_by_side(best, tune) > side_by_side(order, tune) { best } else { none }
}

// Tries every way to hang the tubes after the first `settled`. With eight tubes there are 5,040.
fn best_order(order: [Note], settled: Size, judge: Judge) -> List<Note> {
  claim is_permutation(result, order)

  var best: List<Note> = order
  for place in settled..order.size {
    invariant is_permutation(best, order)

    var swapped: List<Note> = copy order
    swapped.swap(settled, place)
    candidate = best_order(swapped, settled + 1, judge)
    if judge.merit(candidate) > judge.merit(best) { best = candidate }
  }

  best
}

// Compares orders in a time that doesn't grow with the tune. `steps_between` counts the tune's
// steps between each two notes, in either direction.
type Judge { current: List<Note>, steps_between: List<List<Int>> }

fn Judge.new(current: [Note], tune: [Note]) -> Judge {
  var steps_between = List.filled(notes.highest + 1, List.filled(notes.highest + 1, 0))
  for step in steps(tune) {
    steps_between[step.from][step.to] += 1
    steps_between[step.to][step.from] += 1
  }

  Judge { current, steps_between }
}

// Of two orders that suit the tune equally, the better one leaves more tubes where they are.
fn Judge.merit(self, order: [Note]) -> (Int, Int) {
  var joined = 0, unmoved = 0
  for place, note in order {
    joined += @steps_between[note][order[(place + 1) % order.size]]
    if note == @current[place] { unmoved += 1 }
  }

  (joined, unmoved)
}
