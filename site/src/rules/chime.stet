// A design for a wind chime, and the changes that someone can make to it.
import json { Json }
import ./notes { Key, Note, Pitch, Scale }
import ./tubes { HangingPoint, Metal, Tube, sweet_spot }

pub const min_tubes = 3
pub const max_tubes = 8

// The tubes are listed clockwise around the striker, so the last hangs beside the first.
pub type Chime {
  pub readonly scale: Scale,
  pub readonly key: Key = 0,  // A chime that was saved without one is in C.
  pub readonly metal: Metal,
  pub readonly tubes: List<Tube>,
}
  claim min_tubes <= @tubes.size <= max_tubes
  // No two tubes share a note, so everywhere else a note is enough to name a tube.
  // allow(slow-guard): there are at most eight tubes.
  claim every later in 0..@tubes.size {
    every earlier in 0..later { @tubes[earlier].note != @tubes[later].note }
  }

pub Chime is Json

// Whether there are enough tubes, and not too many, each with a note of its own.
fn can_hang(tubes: [Tube]) -> Bool {
  claim result
    == (min_tubes <= tubes.size <= max_tubes and every later in 0..tubes.size {
      every earlier in 0..later { tubes[earlier].note != tubes[later].note }
    })

  for later in 0..tubes.size {
    for earlier in 0..later {
      if tubes[earlier].note == tubes[later].note { return false }
    }
  }

  min_tubes <= tubes.size <= max_tubes
}

// One octave of the scale, hung in rising order.
pub fn Chime.new(scale: Scale, metal: Metal, key: Key = 0) -> Chime {
  octave = scale.octave(key).map(note => Tube { note })
  if not can_hang(octave) { panic("a scale's octave doesn't fit on a chime") }
  Chime { scale, key, metal, tubes: octave }
}

// Whether some chime could have these notes, in this order.
pub spec fn is_hangable(order: [Note]) -> Bool {
  min_tubes <= order.size <= max_tubes and every later in 0..order.size {
    every earlier in 0..later { order[earlier] != order[later] }
  }
}

pub fn Chime.order(self) -> List<Note> {
  claim result.size == @tubes.size and every place, tube in @tubes { result[place] == tube.note }
  claim is_hangable(result)

  @tubes.map(tube => tube.note)
}

pub fn Chime.place_of(self, note: Note) -> Size? { @tubes.find_where(tube => tube.note == note) }

pub fn Chime.tube(self, note: Note) -> Tube? { @tubes[try @place_of(note)] }

pub fn Chime.has(self, note: Pitch) -> Bool { @tubes.any(tube => tube.note == note) }

pub fn Chime.is_full(self) -> Bool { @tubes.size == max_tubes }

pub fn Chime.is_bare(self) -> Bool { @tubes.size == min_tubes }

// Hangs a fresh octave of the scale.
pub fn Chime.set_scale(edit self, scale: Scale) {
  claim @scale == scale and @key == old @key and @metal == old @metal

  self = Chime(scale, @metal, key: @key)
}

// Whether moving up this many semitones lands in the key, with every tube still from G4 to G6.
pub spec fn Chime.reaches(self, key: Key, move: Int) -> Bool {
  (@key + move - key) % 12 == 0 and every tube in @tubes { 67 <= tube.note + move <= 91 }
}

// The smallest move that reaches the key, downward on a tie. It's none if no move does.
pub fn Chime.move_to(self, key: Key) -> Int? {
  claim if result is some(move) { @reaches(key, move) }
  claim every other: Int {
    if @reaches(key, other) {
      result is some(move) and (move.abs(), move) <= (other.abs(), other)
    }
  }

  // If a tube is out of range after one of these, it would be after another octave too.
  up = (key - @key).floor_mod(12)
  [up - 12, up]
    .filter(move => @tubes.all(tube => notes.is_in_reach(tube.note + move)))
    .min_by(move => move.abs())
}

// Moves every tube alike, unless no move reaches the key.
pub fn Chime.set_key(edit self, key: Key) {
  claim match (old self).move_to(key) {
    some(move) => @key == key and every place, tube in old @tubes {
      @tubes[place].note == tube.note + move and @tubes[place].hanging_point == tube.hanging_point
    }
    none => identical(self, old self)
  }

  claim @scale == old @scale and @metal == old @metal and @tubes.size == old @tubes.size

  // The chime keeps its shape: any two tubes stay as far apart as they were.
  claim every i, a in old @tubes {
    every j, b in old @tubes { @tubes[i].note - @tubes[j].note == a.note - b.note }
  }

  move = @move_to(key) else return
  @tubes = @tubes.map(tube => Tube { ..tube, note: tube.note + move })
  @key = key
}

// The tubes keep their notes, so their lengths change.
pub fn Chime.set_metal(edit self, metal: Metal) { @metal = metal }

// Adds a tube after the last one, unless the chime is full or has that note already.
pub fn Chime.hang(edit self, note: Note) {
  if not @is_full() and not @has(note) { @tubes.push(Tube { note }) }
}

// Removes a tube, unless too few would be left.
pub fn Chime.take_down(edit self, note: Note) {
  place = @place_of(note) else return
  if not @is_bare() { _ = @tubes.remove(place) }
}

// Cuts a tube to the length of another note, unless the chime has that note already.
pub fn Chime.recut(edit self, note: Note, new_note: Note) {
  place = @place_of(note) else return
  if not @has(new_note) { @tubes[place].note = new_note }
}

pub fn Chime.move_cord(edit self, note: Note, hanging_point: HangingPoint) {
  place = @place_of(note) else return
  @tubes[place].hanging_point = hanging_point
}

// Hangs just these notes, in this order, unless no chime could have them. A tube that stays keeps
// its hanging point.
pub fn Chime.rehang(edit self, order: [Note]) {
  claim if is_hangable(order) { @order() == order } else { identical(self, old self) }
  claim @scale == old @scale and @key == old @key and @metal == old @metal

  // No tube that stays is drilled again, and a new one hangs from its sweet spot.
  claim every tube in @tubes {
    every earlier in old @tubes {
      if earlier.note == tube.note { tube.hanging_point == earlier.hanging_point }
    }
  }

  claim every tube in @tubes {
    (old @order()).has(tube.note) or tube.hanging_point == sweet_spot
  }

  rehung = order.map(note => @tube(note) else Tube { note })
  if can_hang(rehung) { @tubes = rehung }
}
