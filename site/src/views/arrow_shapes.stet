// Where the notes and their arrows go on the map. The striker is at the origin.
import ../rules/rig
import ../rules/vector { Vector }

pub const ring_radius = 118.0
pub const note_radius = 19.0

pub fn center_of(place: Int, count: Int) -> Vector { rig.toward_place(place, count) * ring_radius }

// `shaft` is an SVG path, and `head` is a polygon's points.
pub data Shape { shaft: Text, head: Text, middle: Vector }

pub fn shape(from: Vector, to: Vector, width: F64) -> Shape {
  (leaving, arriving) = if from == to { loop_guides(from) } else { bow_guides(from, to) }
  backward = (arriving - to).direction()
  start = from + (leaving - from).direction() * (note_radius + 2.0)
  tip = to + backward * (note_radius + 2.0)
  neck = tip + backward * (6.0 + width)
  barb = left_of(backward) * (2.5 + 0.75 * width)
  Shape {
    shaft: "M{point(start)} C{point(leaving)} {point(arriving)} {point(neck)}",
    head: "{point(tip)} {point(neck + barb)} {point(neck - barb)}",
    middle: (start + (leaving + arriving) * 3.0 + neck) / 8.0,
  }
}

// Every arrow bows to its own left, so it's clear of the one that comes back.
fn bow_guides(from: Vector, to: Vector) -> (Vector, Vector) {
  span = to - from
  bow = left_of(span.direction()) * 15.0
  (from + span * 0.4 + bow, to - span * 0.42 + bow)
}

// A tube that follows itself gets a loop outside the ring.
fn loop_guides(center: Vector) -> (Vector, Vector) {
  outward = center.direction()
  aside = left_of(outward) * 26.0
  (center + outward * 44.0 + aside, center + outward * 44.0 - aside)
}

fn left_of(way: Vector) -> Vector { Vector { x: way.y, y: -way.x } }

fn point(at: Vector) -> Text { "{at.x.to_fixed(1)},{at.y.to_fixed(1)}" }
