// What the claims in arranging.stet mean. None of this runs, and it's written apart from the code
// so that one slip can't change both.
part of arranging

spec fn steps_in(tune: [Pitch]) -> [Step] {
  range_list(1, tune.size)
    .filter(at => tune[at - 1] != tune[at])
    .map(at => Step { from: tune[at - 1], to: tune[at] })
}

// From each tube to the next, all the way round.
spec fn links(order: [Note]) -> [Step] {
  range_list(0, order.size).map(place => Step {
    from: order[place],
    to: order[if place + 1 < order.size { place + 1 } else { 0 }],
  })
}

spec fn Step.joins(self, a: Note, b: Note) -> Bool {
  (@from == a and @to == b) or (@from == b and @to == a)
}

spec fn Step.is_semitone(self) -> Bool { @to == @from + 1 or @from == @to + 1 }

spec fn sourness(order: [Note]) -> Int { links(order).count(link => link.is_semitone()) }

// Fewest sour pairs, if they matter, and then the highest score. The higher rank is the better.
spec fn rank(order: [Note], tune: [Pitch], keeps_apart: Bool) -> (Int, Int) {
  (if keeps_apart { -sourness(order) } else { 0 }, side_by_side(order, tune))
}

// The same tubes, with at least as many of the tune's steps side by side.
spec fn is_rival(other: [Note], order: [Note], tune: [Pitch]) -> Bool {
  is_permutation(other, order) and side_by_side(other, tune) >= side_by_side(order, tune)
}

// The same tubes, with the first `settled` of them where they were.
spec fn is_reordering(other: [Note], order: [Note], settled: Int) -> Bool {
  other.size == order.size
    and is_permutation(other, order)
    and every place in 0..min(settled, order.size) { other[place] == order[place] }
}

spec fn Judge.has_counted(self, taken: [Step]) -> Bool {
  every a: Note {
    every b: Note {
      @steps_between[a][b] == taken.count(step => step.joins(a, b))
    }
  }
}

// The order's score, going by the judge's table.
spec fn Judge.score(self, order: [Note]) -> Int {
  links(order).sum(link => @steps_between[link.from][link.to])
}

spec fn Judge.unmoved(self, order: [Note]) -> Int {
  range_list(0, order.size).count(at => @current.get(at) == order[at])
}

// An order's merit, without the tie-break.
spec data Standing { keeps_score: Bool, sweetness: Int, score: Int }

Standing is Ordered

spec fn Judge.standing(self, order: [Note]) -> Standing {
  Standing {
    keeps_score: @score(order) >= @current_score,
    sweetness: if @keeps_apart { -sourness(order) } else { 0 },
    score: @score(order),
  }
}

// The search with no thought of semitones: most steps, then fewest tubes moved, then the first
// that's met. It tries each tube from `settled` up to `end` in the first unsettled place.
spec fn Judge.by_steps_alone(self, order: [Note], settled: Int, end: Int) -> [Note] {
  decreases (order.size - settled, end)

  if not (0 <= settled < end <= order.size) { return order }
  best = @by_steps_alone(order, settled, end - 1)
  next = @by_steps_alone(exchanged(order, settled, end - 1), settled + 1, order.size)
  if (@score(next), @unmoved(next)) > (@score(best), @unmoved(best)) { next } else { best }
}

spec fn exchanged(order: [Note], a: Int, b: Int) -> [Note] {
  range_list(0, order.size).map(at => order[if at == a { b } else if at == b { a } else { at }])
}
