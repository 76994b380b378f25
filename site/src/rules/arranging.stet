// Judges a hanging order by how many of a tune's steps it has side by side, which is its score, and
// by its sour pairs. Then finds the best order for the same tubes.
import ./chime { is_hangable }
import ./notes { Note, Pitch }

part specs/arranging
part proofs/arranging

// The order is a circle, so its first tube comes after its last.
fn next_tube(order: [Note], place: Size) -> Note {
  if place + 1 < order.size { order[place + 1] } else { order[0] }
}

pub fn are_neighbors(order: [Note], a: Pitch, b: Pitch) -> Bool {
  claim result == any i in 0..order.size {
    any j in 0..order.size {
      order[i] == a and order[j] == b and ((i - j).abs() == 1 or (i - j).abs() == order.size - 1)
    }
  }

  for place, note in order {
    next = next_tube(order, place)
    if (note == a and next == b) or (note == b and next == a) { return true }
  }

  false
}

// A step is a move from one note of a tune to the next.
pub data Step { from: Pitch, to: Pitch }

// A note that's repeated is the same tube again in any order, so it isn't a step.
pub fn steps(tune: [Pitch]) -> List<Step> {
  claim result == steps_in(tune)

  var found = List<Step>()
  for at in 1..tune.size {
    if tune[at - 1] != tune[at] { found.push(Step { from: tune[at - 1], to: tune[at] }) }
  }

  found
}

// How many of the tune's steps are between tubes that hang side by side.
pub fn side_by_side(order: [Note], tune: [Pitch]) -> Int {
  claim result == range_list(1, tune.size).count(at => {
    tune[at - 1] != tune[at] and are_neighbors(order, tune[at - 1], tune[at])
  })

  var count = 0
  for at in 1..tune.size {
    if tune[at - 1] != tune[at] and are_neighbors(order, tune[at - 1], tune[at]) { count += 1 }
  }

  count
}

// Two tubes that hang side by side, and are a semitone apart.
pub data SourPair { lower: Note, upper: Note }

fn are_semitone_apart(a: Note, b: Note) -> Bool { (a - b).abs() == 1 }

// They're listed going round from the first tube.
pub fn sour_pairs(order: [Note]) -> List<SourPair> {
  claim every pair in result { pair.upper == pair.lower + 1 }
  claim every note: Note {
    result.any(pair => pair.lower == note) == are_neighbors(order, note, note + 1)
  }

  claim result.size == sourness(order)

  var found = List<SourPair>()
  for place, note in order {
    invariant every pair in found {
      pair.upper == pair.lower + 1 and are_neighbors(order, pair.lower, pair.upper)
    }

    invariant every link in links(order)[..place] {
      if link.is_semitone() { found.any(pair => pair.lower == min(link.from, link.to)) }
    }

    invariant found.size == links(order)[..place].count(link => link.is_semitone())

    next = next_tube(order, place)
    if are_semitone_apart(note, next) {
      found.push(SourPair { lower: min(note, next), upper: max(note, next) })
    }
  }

  found
}

// A new order may part one sour pair and bring another together. Its own pairs are either `kept`
// from the current order, or newly `made`.
pub data SourPairsLeft { kept: List<SourPair>, made: List<SourPair> }

pub fn sour_pairs_left(current: [Note], rehung: [Note]) -> SourPairsLeft {
  (now, later) = (sour_pairs(current), sour_pairs(rehung))
  SourPairsLeft {
    kept: later.filter(pair => now.has(pair)),
    made: later.filter(pair => not now.has(pair)),
  }
}

// What makes one order better than another. Ranks are compared field by field, from the top, and
// the higher is the better.
data Rank {
  sweetness: Int,  // This is minus the number of sour pairs, or zero if they don't matter.
  score: Int,
}

Rank is Ordered

fn Rank.of(order: [Note], tune: [Pitch], keeps_apart: Bool) -> Rank {
  Rank {
    sweetness: if keeps_apart { -sour_pairs(order).size } else { 0 },
    score: side_by_side(order, tune),
  }
}

// A better order for the same tubes, or none if there isn't one. If it `keeps_apart` semitones,
// fewer sour pairs come before more steps, among the orders that have as many steps as this one.
pub fn suggest(order: [Note], tune: [Pitch], keeps_apart: Bool = false) -> List<Note>? {
  claim if result is some(better) {
    rank(better, tune, keeps_apart) > rank(order, tune, keeps_apart)
  }

  claim if steps_in(tune).is_empty() { result is none }

  // Taking a suggestion never lowers the score, or adds to the sour pairs if they matter.
  claim if result is some(better) { side_by_side(better, tune) >= side_by_side(order, tune) }
  claim if keeps_apart and result is some(better) { sourness(better) <= sourness(order) }

  // Taking a suggestion never loses a tube or doubles one, and `Chime.rehang` never refuses it.
  claim if result is some(better) { is_permutation(better, order) }
  claim if is_hangable(order) and result is some(better) { is_hangable(better) }

  // No order that keeps the score beats the one that's suggested, or the current one if none is.
  claim every other: List<Note> {
    if is_hangable(order) and is_rival(other, order, tune) {
      rank(other, tune, keeps_apart) <= rank(result else order, tune, keeps_apart)
        or (keeps_apart and steps_in(tune).is_empty())
    }
  }

  // Unless it keeps semitones apart, they don't even settle a tie.
  claim if not keeps_apart and result is some(better) {
    better == Judge(order, tune, false).by_steps_alone(order, 1, order.size)
  }

  if steps(tune).is_empty() { return none }

  // Turning the whole circle changes nothing, so the first tube stays where it is.
  judge = Judge(order, tune, keeps_apart)
  best = best_order(order, settled: 1, judge: judge)
  prove every other: List<Note> {
    if is_hangable(order) and is_rival(other, order, tune) {
      is_rival(best, order, tune)
        and rank(other, tune, keeps_apart) <= rank(best, tune, keeps_apart)
    }
  } by {
    search_is_enough(order, tune, judge, best, other)
  }

  now = Rank.of(order, tune, keeps_apart)
  promised = Rank.of(best, tune, keeps_apart)
  if promised.score >= now.score and promised > now { best } else { none }
}

// Tries every way to hang the tubes after the first `settled`. With eight tubes there are 5,040.
fn best_order(order: [Note], settled: Size, judge: Judge) -> List<Note> {
  claim is_permutation(result, order)
  claim judge.keeps_apart or result == judge.by_steps_alone(order, settled, order.size)
  claim every other: List<Note> {
    if is_reordering(other, order, settled) { judge.standing(other) <= judge.standing(result) }
  }

  // The last tube has only one place left, so there's nothing to compare.
  if settled == order.size - 1 {
    prove judge.by_steps_alone(order, order.size, order.size) == order
    return order
  }

  var best: List<Note> = order
  for place in settled..order.size {
    invariant is_permutation(best, order)
    invariant judge.keeps_apart or best == judge.by_steps_alone(order, settled, place)
    invariant judge.standing(order) <= judge.standing(best)
    invariant every other: List<Note> {
      every tried in settled..place {
        if is_reordering(other, order, settled) and other[settled] == order[tried] {
          judge.standing(other) <= judge.standing(best)
        }
      }
    }

    var swapped: List<Note> = copy order
    swapped.swap(settled, place)
    candidate = best_order(swapped, settled + 1, judge)
    if judge.merit(candidate) > judge.merit(best) { best = candidate }
  }

  prove every other: List<Note> {
    if is_reordering(other, order, settled) { judge.standing(other) <= judge.standing(best) }
  } by {
    next_tube_is_unsettled(other, order, settled)
  }

  best
}

// What the search goes by. It's compared field by field too.
data Merit {
  keeps_score: Bool,  // An order that lowers the score is worse than any that doesn't.
  rank: Rank,
  unmoved: Int,  // Ties go to the order that leaves more tubes where they are.
}

Merit is Ordered

// Compares orders in a time that doesn't grow with the tune. `steps_between` counts the tune's
// steps between each two notes, in either direction.
type Judge {
  current: List<Note>,
  current_score: Int,
  keeps_apart: Bool,
  steps_between: List<List<Int>>,
}
  claim @steps_between.size > notes.highest
  claim every row in @steps_between { row.size > notes.highest }

fn Judge.new(current: [Note], tune: [Pitch], keeps_apart: Bool) -> Judge {
  claim result.has_counted(steps_in(tune)) and result.current == current
  claim result.current_score == side_by_side(current, tune) and result.keeps_apart == keeps_apart

  var steps_between = List.filled(notes.highest + 1, List.filled(notes.highest + 1, 0))
  for step in steps(tune) {
    // No order can join a step that's out of reach.
    if not (notes.is_in_reach(step.from) and notes.is_in_reach(step.to)) { continue }
    steps_between[step.from][step.to] += 1
    steps_between[step.to][step.from] += 1
  }

  Judge { current, current_score: side_by_side(current, tune), keeps_apart, steps_between }
}

fn Judge.merit(self, order: [Note]) -> Merit {
  spec standing = @standing(order)
  claim result.keeps_score == standing.keeps_score
  claim result.rank.sweetness == standing.sweetness and result.rank.score == standing.score
  claim result.unmoved == @unmoved(order)

  var sour = 0, score = 0, unmoved = 0
  for place, note in order {
    invariant score == links(order)[..place].sum(link => @steps_between[link.from][link.to])
    invariant sour
      == if @keeps_apart { links(order)[..place].count(link => link.is_semitone()) } else { 0 }

    next = next_tube(order, place)
    if @keeps_apart and are_semitone_apart(note, next) { sour += 1 }
    score += @steps_between[note][next]
    if note == @current[place] { unmoved += 1 }
  }

  Merit { keeps_score: score >= @current_score, rank: Rank { sweetness: -sour, score }, unmoved }
}
