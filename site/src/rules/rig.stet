// The measurements of a chime's parts, which the motion and the pictures both go by.
import math { pi, tau }
import ./chime { Chime }
import ./notes { Note }
import ./tubes { Metal, Tube }
import ./vector { Vector, heading }

// How far below the canopy the striker and the sail hang.
pub const striker_drop = 350.0
pub const sail_drop = 700.0

pub const tube_radius = tubes.diameter / 2.0

// The gap between the striker and each tube, when all is still.
const clearance = 16.0

// A tube in its place. `hook` is where it hangs, seen from above, and `top` and `hole` are how far
// below the canopy those are.
pub data HungTube { key note: Note, hook: Vector, top: F64, hole: F64, length: F64, grams: F64 }

pub data Rig { radius: F64, striker_radius: F64, tubes: List<HungTube> }

pub fn Rig.new(chime: Chime) -> Rig {
  claim result.order() == chime.order()

  count = chime.tubes.size
  radius = 42.0 + 3.0 * F64(count)
  Rig {
    radius,
    striker_radius: radius - tube_radius - clearance,
    tubes: List.filled_by(count, place => {
      hang(chime.tubes[place], chime.metal, toward_place(place, count) * radius)
    }),
  }
}

pub fn Rig.order(self) -> List<Note> { @tubes.map(tube => tube.note) }

pub spec fn Rig.has(self, note: Note) -> Bool {
  any tube in @tubes { tube.note == note }
}

pub spec fn Rig.has_layout_of(self, other: Rig) -> Bool {
  @tubes.size == other.tubes.size
    and identical(@striker_radius, other.striker_radius)
    and every place, tube in @tubes { identical(tube.hook, other.tubes[place].hook) }
}

// No metal, length, hanging point or order moves a hook or resizes the striker.
pub proof fn layout_goes_by_count(a: Chime, b: Chime) {
  require a.tubes.size == b.tubes.size
  claim Rig(a).has_layout_of(Rig(b))
}

// The first place is at the back, and the others follow it clockwise.
pub fn toward_place(place: Int, count: Int) -> Vector {
  heading(tau * (F64(place) / F64(count) - 0.25))
}

// Every tube has its middle level with the striker, as on a real chime, since that's where a blow
// best brings out its note.
fn hang(tube: Tube, metal: Metal, hook: Vector) -> HungTube {
  length = tube.length(metal)
  top = striker_drop - length / 2.0
  cross_section = pi * tubes.wall * (tubes.diameter - tubes.wall)
  grams = cross_section * length * metal.density / 1000.0
  HungTube { note: tube.note, hook, top, hole: top + tube.hole(metal), length, grams }
}
