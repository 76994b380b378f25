// Each note has one color everywhere on the page, which it shares with its octaves.
import ../rules/notes { Note }

// Set this as `--hue` on an element, and the style sheets do the rest.
pub fn hue(note: Note) -> Int { 20 + note % 12 * 30 }

pub view Chip(note: Note) {
  <span class="note-chip" style.--hue={hue(note)}>{notes.name(note)}</span>
}
