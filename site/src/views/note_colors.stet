// Each note has one color everywhere on the page, which it shares with its octaves.
import ../rules/notes { Pitch }

// Set this as `--hue` on an element, and the style sheets do the rest.
pub fn hue(note: Pitch) -> Int { 20 + note.floor_mod(12) * 30 }

pub view Chip(note: Pitch) {
  <span class="note-chip" style.--hue={hue(note)}>{notes.name(note)}</span>
}
