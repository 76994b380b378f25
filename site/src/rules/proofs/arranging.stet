// Why the search's best order is the best of all, although it judges by a table and never moves the
// first tube.
part of arranging

// Any other order can be turned to start with the same tube, and the search has tried that one.
proof fn search_is_enough(order: [Note], tune: [Pitch], judge: Judge, best: [Note], other: [Note]) {
  require is_hangable(order), is_permutation(best, order), is_rival(other, order, tune)
  require judge.has_counted(steps_in(tune)), judge.current_score == side_by_side(order, tune)
  require every tried: List<Note> {
    if is_reordering(tried, order, 1) { judge.standing(tried) <= judge.standing(best) }
  }

  claim is_rival(best, order, tune)
  claim rank(other, tune, judge.keeps_apart) <= rank(best, tune, judge.keeps_apart)

  // The table gives both orders their true scores.
  judges_rightly(order, best, tune, judge)
  judges_rightly(order, other, tune, judge)
  if other.find(order[0]) is some(first) {
    turning_changes_nothing(other, first, judge)
    turned = other[first..] + other[..first]
    prove is_reordering(turned, order, 1)
  }
}

proof fn turning_changes_nothing(order: [Note], first: Int, judge: Judge) {
  require 0 <= first < order.size
  claim judge.score(order[first..] + order[..first]) == judge.score(order)
  claim sourness(order[first..] + order[..first]) == sourness(order)

  prove links(order[first..] + order[..first]) == links(order)[first..] + links(order)[..first]
}

proof fn judges_rightly(order: [Note], other: [Note], tune: [Pitch], judge: Judge) {
  require is_hangable(order), is_permutation(other, order), judge.has_counted(steps_in(tune))
  claim judge.score(other) == side_by_side(other, tune)

  permutation_distinct(other, order, note => note)
  prove is_hangable(other)
  counts_either_way(other, steps_in(tune))
  prove judge.score(other)
    == links(other).sum(link => steps_in(tune).count(step => step.joins(link.from, link.to)))
  prove side_by_side(other, tune)
    == steps_in(tune).count(step => are_neighbors(other, step.from, step.to))
}

// Counting each link's steps comes to the same as counting the steps that have a link.
proof fn counts_either_way(order: [Note], taken: [Step]) {
  require is_hangable(order)
  claim links(order).sum(link => taken.count(step => step.joins(link.from, link.to)))
    == taken.count(step => are_neighbors(order, step.from, step.to))

  if taken.last() is some(last) {
    earlier = taken[..taken.size - 1]
    counts_either_way(order, earlier)
    is_counted_once(order, last)
    prove links(order).sum(link => taken.count(step => step.joins(link.from, link.to)))
      == links(order).sum(link => earlier.count(step => step.joins(link.from, link.to)))
        + links(order).count(link => last.joins(link.from, link.to))
  }
}

// With three or more different tubes, no two have more than one link.
proof fn is_counted_once(order: [Note], step: Step) {
  require is_hangable(order)
  claim links(order).count(link => step.joins(link.from, link.to))
    == Int(are_neighbors(order, step.from, step.to))

  if links(order).find_where(link => step.joins(link.from, link.to)) is some(place) {
    count_differs_at(links(order), place, link => step.joins(link.from, link.to), _ => false)
  }
}

// Whatever comes after the settled tubes is one of those that the search swaps in there.
proof fn next_tube_is_unsettled(other: [Note], order: [Note], settled: Size) {
  require is_reordering(other, order, settled)
  claim if settled < order.size {
    any place in settled..order.size { order[place] == other[settled] }
  } else {
    other == order
  }

  // Both orders have that note equally often, in all and among the settled tubes.
  if settled < order.size {
    prove other[..settled] == order[..settled]
    count_of_concat(other[..settled], other[settled..], other[settled])
  }
}
