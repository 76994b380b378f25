// Where the scale, the metal, the tubes and their order are chosen.
import extra/sortable { Sortable }
import ../rules/chime { max_tubes, min_tubes }
import ../rules/notes { Note, Scale }
import ../rules/tubes { Metal, Tube }
import ../state/design
import ./note_colors { Chip, hue }

pub view Workshop() {
  <div class="tuning">
    <ScalePicker/>
    <KeyPicker/>
  </div>
  <MetalPicker/>
  <Rack/>
  <HangingOrder/>
}

view ScalePicker() {
  <label class="setting">
    "Scale"
    <select value={design.current.scale} on.change={design.change(it => it.set_scale(value))}>
      for scale in Scale.all { <option value={scale.name}>{scale.label}</option> }
    </select>
  </label>
}

view KeyPicker() {
  live unreachable = notes.keys.filter(key => design.current.move_to(key) is none)

  <label class="setting">
    "Key"
    <select
      aria-describedby="unreachable-keys"
      value={design.current.key}
      on.change={design.change(it => it.set_key(value))}
    >
      for key in notes.keys {
        <option value={key} disabled={@unreachable.has(key)}>{notes.key_name(key)}</option>
      }
    </select>
  </label>
  if not @unreachable.is_empty() {
    <p id="unreachable-keys" class="muted">
      "These tubes can't move to {@unreachable.map(notes.key_name).join(", ")}: one would land outside G4 to G6."
    </p>
  }
}

view MetalPicker() {
  <div class="setting">
    "Metal"
    <div class="metals" role="group" aria-label="Metal">
      for metal in Metal.all {
        <button
          class="plain metal-{metal.name}"
          aria-pressed={design.current.metal == metal}
          on.click={design.change(it => it.set_metal(metal))}
        >
          {metal.label}
        </button>
      }
    </div>
    <p class="muted">{design.current.metal.character}</p>
  </div>
}

// It has every tube of the scale, and any other that's hung.
view Rack() {
  live stocked = notes.all()
    .filter(note => design.current.scale.has(design.current.key, note) or design.current.has(note))

  <div>
    <h3>
      "Tubes "
      <small>
        if design.current.is_full() {
          "All {max_tubes} hooks are taken."
        } else if design.current.is_bare() {
          "A chime needs at least {min_tubes}."
        } else {
          "Press one to hang it or take it down."
        }
      </small>
    </h3>
    <div class="rack metal-{design.current.metal.name}">
      for note in @stocked { <RackedTube note={note}/> }
    </div>
  </div>
}

view RackedTube(note: Note) {
  live is_hung = design.current.has(note)

  <button
    class="plain"
    style.--hue={hue(note)}
    style.--characters={notes.name(note).char_count()}
    aria-label="Hang {notes.name(note)}"
    aria-pressed={@is_hung}
    disabled={if @is_hung { design.current.is_bare() } else { design.current.is_full() }}
    on.click={design.change(it => if it.has(note) { it.take_down(note) } else { it.hang(note) })}
  >
    <span class="name">{notes.name(note)}</span>
    <span class="pipe" style.height="{Tube { note }.length(design.current.metal) / 12.0}px"></span>
  </button>
}

fn move_tube(move: sortable.Move<Note>) {
  var order = copy design.order
  move.apply(edit order, note => note)
  design.change(it => it.rehang(order))
}

view HangingOrder() {
  <div>
    <h3>"Hanging order " <small>"Clockwise. Drag to rearrange."</small></h3>
    <Sortable
      class="order"
      label="Hanging order"
      items={design.order}
      id={note => note}
      name={note => notes.name(note)}
      flow={:across}
      on.move={move_tube(value)}
    >
      view row(note) { <Chip note={note}/> }
    </Sortable>
  </div>
}
