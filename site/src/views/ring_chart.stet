// A tube lying on its side, under a curve of how long it would ring if it hung from each point.
import ../rules/tubes { Metal, Tube }

const left = 8.0
const baseline = 96.0
const width_per_mm = 0.52
const height_per_second = 6.0

fn x_of(tube: Tube, metal: Metal) -> F64 { left + tube.hole(metal) * width_per_mm }

fn y_of(tube: Tube, metal: Metal) -> F64 {
  baseline - tube.fundamental(metal).seconds * height_per_second
}

fn curve(tube: Tube, metal: Metal) -> Text {
  var points = List<Text>()
  for hanging_point in tubes.highest_hole..=tubes.lowest_hole by 4 {
    drilled = Tube { ..tube, hanging_point }
    points.push("{x_of(drilled, metal).to_fixed(1)},{y_of(drilled, metal).to_fixed(1)}")
  }

  "M{left},{baseline} L{points.join(" ")} V{baseline}Z"
}

pub view RingChart(tube: Tube, metal: Metal) {
  x = x_of(tube, metal)
  y = y_of(tube, metal)

  <svg
    class="ring-chart metal-{metal.name}"
    viewBox="0 0 340 128"
    role="img"
    aria-label="How long the tube would ring from each hanging point"
  >
    <linearGradient id="lying-metal" x2="0" y2="1">
      <stop offset="0" stop-color="var(--metal-body)"/>
      <stop offset="0.3" stop-color="var(--metal-shine)"/>
      <stop offset="1" stop-color="var(--metal-shade)"/>
    </linearGradient>
    <text x="332" y="18" text-anchor="end" font-size="12" fill="var(--muted-foreground)">
      "Ring time from each hanging point"
    </text>
    <path d={curve(tube, metal)} fill="#f0b06030" stroke="#f0b060"/>
    <rect
      x={left}
      y={baseline + 6.0}
      width={tube.length(metal) * width_per_mm}
      height="16"
      rx="2"
      fill="url(#lying-metal)"
    />
    <path d="M{x} {y}V{baseline + 14.0}" stroke="#ecdcc0" stroke-width="1.5"/>
    <circle cx={x} cy={baseline + 14.0} r="3" fill="#1b1626"/>
    <circle class="marker" cx={x.to_fixed(1)} cy={y.to_fixed(1)} r="4.5" fill="white"/>
  </svg>
}
