// How one tube sounds. It's taken to be a thin beam that's free at both ends, so its length sets
// its pitch. The cord it hangs from damps each way of bending by how far the tube moves at that
// point.
import json { Json }
import math { tau }
import ./notes { Note }

// Lengths are in millimeters, here and in the other rules.
pub const diameter = 25.0
pub const wall = 1.5

// `wave_speed` is in meters a second, and `density` in grams a cubic centimeter. `sustain` is how
// many seconds a tube would ring with no cord to damp it, which is a guess and not a measurement.
pub table Metal | label: Str | wave_speed: F64 | density: F64 | sustain: F64 | character: Str {
  aluminum      | "Aluminum" | 5050.0          | 2.7          | 12.0         | "Light and lively, with the longest ring."
  brass         | "Brass"    | 3480.0          | 8.5          | 9.0          | "Short, heavy tubes with a warm voice."
  copper        | "Copper"   | 3700.0          | 8.9          | 5.0          | "Mellow, and quick to fade."
  steel         | "Steel"    | 5120.0          | 7.9          | 7.0          | "Long, heavy tubes with a bright clang."
}

// How loud each partial starts out, beside the one below it.
table brightness(metal: Metal) -> F64 {
  :aluminum => 0.5
  :brass    => 0.4
  :copper   => 0.28
  :steel    => 0.68
}

// Where the cord goes through, in thousandths of the tube's length from its top.
pub type HangingPoint = Int where highest_hole <= it <= lowest_hole

pub const highest_hole = 20
pub const lowest_hole = 500

// The point that stays still while a tube sounds its own note.
pub const sweet_spot = 224

pub data Tube { key note: Note, hanging_point: HangingPoint = sweet_spot }
pub Tube is Json

// A free beam's first four ways of bending, as the roots of cos(x) cosh(x) = 1.
const modes = [4.730041, 7.853205, 10.995608, 14.137165]

// The pitch of a tube of this length, in hertz.
pub fn pitch(length: F64, metal: Metal) -> F64 {
  gyration_radius = diameter.hypot(diameter - 2.0 * wall) / 4.0
  modes[0] * modes[0] * gyration_radius * metal.wave_speed * 1000.0 / (tau * length * length)
}

// The length to cut so that the tube sounds its note, with A4 at 440 Hz.
pub fn Tube.length(self, metal: Metal) -> F64 {
  wanted = 440.0 * (F64(@note - 69) / 12.0).exp2()
  (pitch(1.0, metal) / wanted).sqrt()
}

pub fn Tube.hanging_fraction(self) -> F64 { F64(@hanging_point) / 1000.0 }

// How far from the top to drill for the cord.
pub fn Tube.hole(self, metal: Metal) -> F64 { @length(metal) * @hanging_fraction() }

// How far a mode moves the tube at a fraction of its length, when it moves the top by 1.
pub fn bend(mode: Size, fraction: F64) -> F64 {
  root = modes[mode]
  mix = (root.cosh() - root.cos()) / (root.sinh() - root.sin())
  x = root * fraction
  (x.cosh() + x.cos() - mix * (x.sinh() + x.sin())) / 2.0
}

// One pure tone in a tube's sound. It takes `seconds` to fade by 60 dB.
pub data Partial { hertz: F64, level: F64, seconds: F64 }

fn Tube.partial(self, metal: Metal, mode: Size) -> Partial {
  ratio = (modes[mode] / modes[0]).pow(2.0)
  loss_in_metal = ratio.pow(0.7) / metal.sustain
  loss_in_cord = 2.0 * bend(mode, @hanging_fraction()).pow(2.0)
  Partial {
    hertz: pitch(@length(metal), metal) * ratio,
    level: brightness(metal).pow(F64(mode)),
    seconds: 1.0 / (loss_in_metal + loss_in_cord),
  }
}

pub fn Tube.partials(self, metal: Metal) -> List<Partial> {
  List.filled_by(modes.size, mode => @partial(metal, mode))
}

// The lowest partial, which is heard as the tube's note.
pub fn Tube.fundamental(self, metal: Metal) -> Partial { @partial(metal, 0) }
