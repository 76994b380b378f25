// Where one tube at a time is cut to length and drilled for its cord.
import icons { Icon }
import ../rules/notes
import ../rules/tubes { HangingPoint, Tube, sweet_spot }
import ../state/design
import ../state/mallet
import ./note_colors { Chip }
import ./ring_chart { RingChart }

pub view Bench() {
  // The tube is known by its place, since cutting it changes its note.
  var picked_place = 0

  live tube = design.current.tubes.get(@picked_place) else design.current.tubes[0]
  live fundamental = @tube.fundamental(design.current.metal)

  <div class="chips" role="group" aria-label="The tube on the bench">
    for place, note in design.order key place {
      <button
        class="plain"
        aria-label="Work on {notes.name(note)}"
        aria-pressed={note == @tube.note}
        on.click={
          @picked_place = place
          mallet.tap(note)
        }
      >
        <Chip note={note}/>
      </button>
    }
  </div>
  <div class="row">
    <p class="reading">
      <strong>"{@fundamental.hertz.to_fixed(0)} Hz"</strong>
      ", ringing for "
      <strong>"{@fundamental.seconds.to_fixed(1)} s"</strong>
    </p>
    <button class="small end" on.click={mallet.tap(@tube.note)}>
      <Icon name={icons.gavel}/>"Tap it"
    </button>
  </div>
  <RingChart tube={@tube} metal={design.current.metal}/>
  <LengthSlider tube={@tube}/>
  <HoleSlider tube={@tube}/>
}

// A slider that's let go taps its tube, so that the change can be heard.
fn let_go(tube: Tube) {
  design.end_slide()
  mallet.tap(tube.note)
}

// It stops at each semitone that no other tube has, so the chime is always in tune.
view LengthSlider(tube: Tube) {
  live stops =
    notes.all().reversed().filter(note => note == tube.note or not design.current.has(note))
  live length =
    "{tube.length(design.current.metal).to_fixed(0)} mm, which sounds {notes.name(tube.note)}"

  <label>
    <span>"Length " <small>{@length}</small></span>
    <input
      type="range"
      aria-label="Length"
      aria-valuetext={@length}
      min="0"
      max={@stops.size - 1}
      value={@stops.count(note => note > tube.note)}
      on.input={design.slide(it => it.recut(tube.note, @stops[value]))}
      on.change={let_go(tube)}
    />
  </label>
}

view HoleSlider(tube: Tube) {
  live percent = (100.0 * tube.hanging_fraction()).to_fixed(1)
  live hole = "{tube.hole(design.current.metal).to_fixed(0)} mm from the top, or {@percent}%"

  <label>
    <span>"Hanging point " <small>{@hole}</small></span>
    <input
      type="range"
      aria-label="Hanging point"
      aria-valuetext={@hole}
      min={tubes.highest_hole}
      max={tubes.lowest_hole}
      step="4"
      value={tube.hanging_point}
      on.input={design.slide(it => it.move_cord(tube.note, value))}
      on.change={let_go(tube)}
    />
  </label>
  <p class="muted">
    "A ringing tube keeps still 22.4% of the way down. A cord anywhere else gets shaken, and soaks up the note."
  </p>
  <button
    class="small"
    disabled={tube.hanging_point == sweet_spot}
    on.click={
      design.change(it => it.move_cord(tube.note, sweet_spot))
      mallet.tap(tube.note)
    }
  >
    "Hang it at the sweet spot"
  </button>
}
