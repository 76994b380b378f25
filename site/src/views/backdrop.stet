// The evening beyond the porch. Nothing here moves, so it's a layer of its own that's painted once.
import random

const width = 2400.0
const height = 900.0

data Speck { x: F64, y: F64, size: F64 }

const stars = scatter(seed: 7, count: 110)
const pines = scatter(seed: 3, count: 70)

fn scatter(seed: Int, count: Size) -> List<Speck> {
  var rng = random.new(seed)
  List.filled_by(count, _ => Speck { x: rng.float() * width, y: rng.float(), size: rng.float() })
}

// The height of a line of hills, where 0 is the furthest.
fn ridge(layer: Int, x: F64) -> F64 {
  shift = F64(layer) * 2.3
  590.0 + 52.0 * F64(layer) + 30.0 * (x / 210.0 + shift).sin() + 12.0 * (x / 77.0 - shift).sin()
}

fn hills(layer: Int) -> Text {
  points = List.filled_by(161, i => "{i * 15},{ridge(layer, F64(i * 15)).to_fixed(1)}")
  "0,{height} {points.join(" ")} {width},{height}"
}

pub view Backdrop() {
  <svg
    class="backdrop"
    viewBox="0 0 {width} {height}"
    preserveAspectRatio="xMidYMax slice"
    aria-hidden="true"
  >
    <radialGradient id="sunset">
      <stop offset="0" stop-color="#ffe2a8" stop-opacity="0.9"/>
      <stop offset="0.3" stop-color="#ffb678" stop-opacity="0.4"/>
      <stop offset="1" stop-color="#f08a6a" stop-opacity="0"/>
    </radialGradient>
    for i, star in stars key i {
      <circle
        cx={star.x}
        cy={star.y * 400.0}
        r={0.6 + star.size}
        fill="white"
        opacity={0.8 * (1.0 - star.y)}
      />
    }
    <circle cx="1390" cy="590" r="380" fill="url(#sunset)"/>
    <circle cx="1390" cy="590" r="40" fill="#ffedc4"/>
    <polygon points={hills(0)} fill="#96607e"/>
    <polygon points={hills(1)} fill="#5d4570"/>
    <g fill="#2d2b4d">
      <polygon points={hills(2)}/>
      for i, pine in pines key i {
        <path
          d="M0-60 8-40H4L14-20H8L20 0H3V14H-3V0H-20L-8-20H-14L-4-40H-8Z"
          transform="translate({pine.x} {ridge(2, pine.x)}) scale({0.4 + 0.6 * pine.size})"
        />
      }
    </g>
    <g fill="#1d1520">
      <rect y="778" width={width} height="122" opacity="0.65"/>
      <rect y="778" width={width} height="20"/>
      <rect y="776" width={width} height="3" fill="#b9795f"/>
      for post in 0..50 { <rect x={17 + post * 48} y="790" width="14" height="110"/> }
    </g>
  </svg>
}
