// Where the arrows' counts go on the map. One that was partly covered would read as another number.
import math { tau }
import ../rules/notes { Note }
import ../rules/record { Arrow }
import ../rules/vector { Vector, heading }
import ./arrow_shapes { center_of, note_radius }

// These allow for a wide font.
const digit_width = 9.0
const digit_height = 18.0

// Any further from its arrow, a count could be taken for another's.
const furthest_nudge = 24

// The box that a count fills. `reach` is from its center to a corner.
data Spot { center: Vector, reach: Vector }

fn Spot.overlaps(self, other: Spot) -> Bool {
  apart = other.center - @center
  apart.x.abs() < @reach.x + other.reach.x and apart.y.abs() < @reach.y + other.reach.y
}

fn Spot.distance_to(self, point: Vector) -> F64 {
  apart = point - @center
  max(apart.x.abs() - @reach.x, 0.0).hypot(max(apart.y.abs() - @reach.y, 0.0))
}

// The nearest place for it that's clear of the tubes and of the spots that are taken.
fn Spot.nudged_clear(self, tubes: [Vector], taken: [Spot]) -> Spot? {
  for distance in 0..=furthest_nudge by 3 {
    for way in 0..8 {
      moved = Spot { ..self, center: @center + heading(tau * F64(way) / 8.0) * F64(distance) }
      is_under_tube = tubes.any(tube => moved.distance_to(tube) < note_radius)
      if not is_under_tube and not taken.any(other => moved.overlaps(other)) { return moved }
    }
  }

  none
}

// The center of each arrow's count. The earlier arrows choose first, and one that finds no room
// gets none.
pub fn place(arrows: [Arrow], order: [Note]) -> Map<Arrow, Vector> {
  var tubes = Map<Note, Vector>()
  for at, note in order { tubes[note] = center_of(at, order.size) }

  var taken = List<Spot>(), centers = Map<Arrow, Vector>()
  for arrow in arrows {
    wanted = Spot {
      center: arrow_shapes.shape(tubes[arrow.from], tubes[arrow.to], width: 0.0).middle,
      reach: Vector { x: digit_width * F64("{arrow.count}".size), y: digit_height } / 2.0,
    }

    spot = wanted.nudged_clear(tubes.values(), taken) else continue
    taken.push(spot)
    centers[arrow] = spot.center
  }

  centers
}
