// The tune's notes as they were read, and those of them that no tube sounds.
import ../../rules/arranging
import ../../rules/chime { max_tubes }
import ../../rules/notes { Pitch }
import ../../rules/tune { Tune }
import ../../state/design
import ../note_colors { Chip }

// The tune as it was read, with a link between each two notes that hang side by side. It takes just
// the notes, since a long tune is slower to draw from a whole Tune.
pub view LinkedNotes(tune: [Pitch]) {
  <div class="chips linked">
    for at, note in tune key at {
      <span
        class.missing={not design.current.has(note)}
        class.out-of-reach={not notes.is_in_reach(note)}
        class.joined={at > 0 and arranging.are_neighbors(design.order, tune[at - 1], note)}
        class.repeated={at > 0 and tune[at - 1] == note}
      >
        <Chip note={note}/>
      </span>
    }
  </div>
}

pub view OutOfReach(tune: Tune) {
  pitches = tune.out_of_reach()

  if pitches.is_empty() { return }
  <p class="danger reach">"Out of reach: {notes.listed(pitches)}. Tubes only go from G4 to G6."</p>
}

pub view MissingTubes(tune: Tune) {
  missing = tune.missing_from(design.order)

  if missing.is_empty() { return }
  <div class="row lacking">
    <p class="warning">"No tube sounds {missing.map(notes.name).join(" or ")}."</p>
    if tune.completed(design.order) is some(order) {
      taken_down = design.order.filter(note => not order.has(note))
      <button class="small end" on.click={design.change(it => it.rehang(order))}>
        "Hang what's missing"
      </button>
      if not taken_down.is_empty() {
        <p>"Hanging what's missing takes down {notes.listed(taken_down)}."</p>
      }
    } else if tune.is_in_reach() {
      <p>"This tune needs more than the chime's {max_tubes} hooks."</p>
    }
  </div>
}
