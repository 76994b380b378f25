// How much of what the wind has played was a tune's steps.
import ./arranging { Step }
import ./record { Arrow }

// Of the wind's `total` steps, `in_tune` were steps of the tune, in the tune's own direction.
pub data Share { in_tune: Int, total: Int }

// A step counts once, however often the tune has it. It's none until one note has followed another.
pub fn Share.of(arrows: [Arrow], steps: [Step]) -> Share? {
  total = arrows.sum(arrow => arrow.count)
  if total == 0 { return none }

  in_tune = arrows
    .filter(arrow => steps.has(Step { from: arrow.from, to: arrow.to }))
    .sum(arrow => arrow.count)

  Share { in_tune, total }
}

pub fn Share.percent(self) -> F64 { 100.0 * F64(@in_tune) / F64(@total) }
