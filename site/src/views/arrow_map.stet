// The chime from above, with an arrow for each note that has followed another.
import ../rules/notes { Note }
import ../rules/record { Arrow }
import ../rules/vector { Vector }
import ../state/design
import ../state/porch
import ../state/recording
import ../state/sound
import ./arrow_shapes { note_radius, ring_radius }
import ./count_spots
import ./note_colors { hue }

fn center_of(note: Note) -> Vector? {
  arrow_shapes.center_of(try design.current.place_of(note), design.order.size)
}

pub view ArrowMap() {
  var picked: Note? = none

  // The picked tube may have been taken down since.
  live singled_out = design.order.first_where(note => note == @picked)
  live shown = recording.arrows.filter(arrow => @singled_out is none or arrow.from == @singled_out)
  live most = @shown.first()?.count else 1
  live spots = count_spots.place(@shown[..min(@shown.size, 2 * design.order.size)], design.order)

  <svg class="map" viewBox="-175 -168 350 336" role="group" aria-label="The chime from above">
    <Striker/>
    // The rare arrows are drawn first and without numbers, so that the frequent ones stand out.
    for arrow in reverse @shown key (arrow.from, arrow.to) {
      <ArrowPicture
        arrow={arrow}
        weight={F64(arrow.count) / F64(max(@most, 2))}
        count_at={@spots.get(arrow)}
      />
    }
    for note in design.order {
      <TubeButton
        note={note}
        is_picked={note == @singled_out}
        on.pick={@picked = if note == @picked { none } else { note }}
      />
    }
  </svg>
}

view Striker() {
  live offset = porch.swinging.striker_offset() * (ring_radius / porch.swinging.rig.radius)

  <circle class="striker" cx={@offset.x} cy={@offset.y} r="66"/>
}

// `weight` is from 0 to 1.
view ArrowPicture(arrow: Arrow, weight: F64, count_at: Vector?) {
  from = center_of(arrow.from) else return
  to = center_of(arrow.to) else return
  width = 0.8 + 5.2 * weight
  shape = arrow_shapes.shape(from, to, width)

  <g
    class="arrow"
    style.--hue={hue(arrow.from)}
    role="img"
    aria-label="{notes.name(arrow.from)} to {notes.name(arrow.to)}: {arrow.count}"
  >
    <g opacity={0.22 + 0.78 * weight * weight}>
      <path d={shape.shaft} stroke-width={width}/>
      <polygon points={shape.head}/>
    </g>
    if count_at is some(spot) {
      <text x={spot.x} y={spot.y}>"{arrow.count}"</text>
    }
  </g>
}

view TubeButton(note: Note, is_picked: Bool, on.pick) {
  center = center_of(note) else return

  <g
    class="note"
    style.--hue={hue(note)}
    transform="translate({center.x} {center.y})"
    role="button"
    tabindex="0"
    aria-label="Only arrows from {notes.name(note)}"
    aria-pressed={is_picked}
    on.click={on.pick()}
    on.keydown.enter={on.pick()}
    on.keydown.space.prevent={on.pick()}
  >
    for ring in sound.rings.filter(ring => ring.note == note) {
      <circle class="ripple" r={note_radius}/>
    }
    <circle class="disc" r={note_radius}/>
    <text>{notes.name(note)}</text>
  </g>
}
