// What has been heard. Each hanging order has a record of its own, so its arrows are never mixed
// with another's, and they come back if that order is hung again.
import ../rules/notes { Note }
import ../rules/record { Record }
import ./design

var records = Map<List<Note>, Record>()

pub live current = @records.get(design.order) else Record()
pub live arrows = @current.arrows()

pub fn add(note: Note) { @records.get_or_insert(design.order, Record()).add(note) }

pub fn clear() { _ = @records.swap_remove(design.order) }
