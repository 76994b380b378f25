// The chime, seen from the side and a little above. Its units are millimeters from the canopy.
import math { pi }
import ../rules/rig { HungTube, sail_drop, striker_drop, tube_radius }
import ../rules/notes
import ../rules/vector { Vector, heading }
import ../state/porch
import ../state/sound
import ./note_colors { hue }

// How much of a circle's depth shows as height.
const tilt = 0.24

// The parts are drawn further apart than they are, so that the striker shows between the tubes.
const spread = 2.2
const half_width = 15.0

// Where a point of the plan is drawn. With an even number of tubes the view is turned a little, or
// those in front would hide those behind.
fn project(point: Vector) -> Vector {
  count = porch.swinging.rig.tubes.size
  turn = if count % 2 == 0 { pi / F64(2 * count) } else { 0.0 }
  Vector { x: point.dot(heading(-turn)), y: point.dot(heading(pi / 2.0 - turn)) * tilt } * spread
}

// The angle in degrees of a cord that has swung `aside` over its `drop`.
fn lean(aside: F64, drop: F64) -> F64 { -aside.atan2(drop) * 180.0 / pi }

pub view ChimePicture() {
  live hung = porch.swinging.rig.tubes
  live back_to_front = List
    .filled_by(@hung.size, place => (place, project(@hung[place].hook).y))
    .sorted_by(((_, depth)) => depth.to_int_clamped(-999, 999))

  <Paints/>
  for (place, depth) in @back_to_front key place {
    if depth < 0.0 {
      <HangingTube tube={@hung[place]} offset={porch.swinging.tube_offset(place)}/>
    }
  }
  <StrikerAndSail/>
  for (place, depth) in @back_to_front key place {
    if depth >= 0.0 {
      <HangingTube tube={@hung[place]} offset={porch.swinging.tube_offset(place)}/>
    }
  }
  <Canopy radius={porch.swinging.rig.radius * spread + 20.0}/>
  for ring in sound.rings { <Blow ring={ring}/> }
}

view Paints() {
  <defs>
    <linearGradient id="metal">
      <stop offset="0" class="shade"/>
      <stop offset="0.35" class="body"/>
      <stop offset="0.68" class="shine"/>
      <stop offset="0.85" class="body"/>
      <stop offset="1" class="shade"/>
    </linearGradient>
    <linearGradient id="wood">
      <stop offset="0" stop-color="#7a4a2c"/>
      <stop offset="0.75" stop-color="#cf955c"/>
      <stop offset="1" stop-color="#b0733f"/>
    </linearGradient>
  </defs>
}

view WoodenDisc(radius: F64) {
  depth = radius * tilt

  <path d="M{-radius} 0v13a{radius} {depth} 0 0 0 {2.0 * radius} 0v-13z" fill="#5c3620"/>
  <ellipse rx={radius} ry={depth} fill="url(#wood)"/>
  for ring in 1..=3 {
    <ellipse class="grain" rx={radius * F64(ring) / 3.6} ry={depth * F64(ring) / 3.6}/>
  }
}

view Canopy(radius: F64) {
  <WoodenDisc radius={radius}/>
  <path class="cord" d="M{-radius * 0.85} -4 0-92 {radius * 0.85} -4M0-92 8 22M0-110V-400"/>
  <circle cy="-101" r="9" fill="none" stroke="#d8b46a" stroke-width="3"/>
}

view HangingTube(tube: HungTube, offset: Vector) {
  live hook = project(tube.hook)
  live swing = project(offset)

  <g
    class="tube"
    style.--hue={hue(tube.note)}
    transform="translate({@hook.x} {@hook.y + @swing.y}) rotate({lean(@swing.x, striker_drop)})"
  >
    <rect
      class="metal"
      x={-half_width}
      y={tube.top}
      width={2.0 * half_width}
      height={tube.length}
      rx={half_width}
      ry="3"
    />
    <Glow tube={tube}/>
    <ellipse cy={tube.top + 3.0} rx={half_width - 1.5} ry="2.5" fill="#221a26"/>
    <path
      class="cord"
      d="M{-half_width} {tube.hole}V{tube.top}L0 0 {half_width} {tube.top}V{tube.hole}"
    />
    <path class="pin" d="M{-half_width - 2.0} {tube.hole}h4M{half_width - 2.0} {tube.hole}h4"/>
    <text class="stamp" transform="translate(0 {tube.top + tube.length - 10.0}) rotate(-90)">
      {notes.name(tube.note)}
    </text>
  </g>
}

// A tube glows for as long as it rings.
view Glow(tube: HungTube) {
  for ring in sound.rings.filter(ring => ring.note == tube.note) {
    <rect
      class="glow"
      x={-half_width}
      y={tube.top}
      width={2.0 * half_width}
      height={tube.length}
      rx="6"
      style.--loudness={ring.loudness}
      style.animation-duration="{ring.seconds}s"
    />
  }
}

// Each blow sends its note's name floating off, in front of all the tubes.
view Blow(ring: sound.Ring) {
  live tube = porch.swinging.rig.tubes.first_where(it => it.note == ring.note)

  hook = project(@tube?.hook else return)

  <g style.--hue={hue(ring.note)} transform="translate({hook.x} {hook.y + striker_drop})">
    if ring.is_by_mallet {
      <g class="mallet">
        <path d="M30-70 150 0" stroke="#cf955c" stroke-width="6" stroke-linecap="round"/>
        <circle cx="30" cy="-70" r="15" fill="#fff3dc"/>
      </g>
    }
    <text class="floating-note" class.leftward={hook.x < 0.0} y={ring.id % 4 * -30}>
      {notes.name(ring.note)}
    </text>
  </g>
}

view StrikerAndSail() {
  live striker = project(porch.swinging.striker_offset()) + Vector { y: striker_drop }
  live swung = project(porch.swinging.sail.offset) + Vector { y: sail_drop }

  // The cord keeps its length, so the sail rises as it swings out.
  live sail = @striker + (@swung - @striker).direction() * (sail_drop - striker_drop)

  // The striker is drawn large enough to touch a tube just when it strikes it.
  live radius = (porch.swinging.rig.striker_radius + tube_radius) * spread - half_width
  live slant = lean(@sail.x - @striker.x, sail_drop - striker_drop)
  live width = max(porch.swinging.twist.cos().abs(), 0.1)

  <line class="cord" x1={@striker.x} y1={@striker.y} x2={@sail.x} y2={@sail.y}/>
  <g class="sail" transform="translate({@sail.x} {@sail.y}) rotate({@slant}) scale({@width} 1)">
    <path d="M0-6C52 30 50 84 0 132C-50 84-52 30 0-6Z" fill="url(#wood)"/>
    <path
      class="grain"
      d="M0 4V120M0 30 22 48M0 30-22 48M0 56 22 76M0 56-22 76M0 84 12 98M0 84-12 98"
    />
  </g>
  <g class="striker" transform="translate({@striker.x} {@striker.y})">
    <WoodenDisc radius={@radius}/>
  </g>
  <line class="cord" x2={@striker.x} y2={@striker.y}/>
}
