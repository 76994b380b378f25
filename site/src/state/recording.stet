// What has been heard, and the record of the order that's hanging.
import ../rules/logbook { Logbook }
import ../rules/motion { Strike }
import ../rules/notes { Note }
import ./design

var book = Logbook()

pub live current = @book.record_of(design.order)
pub live arrows = @current.arrows()

// Most frames have no strikes, and needn't have the arrows worked out again.
pub fn add(order: List<Note>, strikes: [Strike]) {
  claim @book.strikes(order) == (old @book).strikes(order) + strikes.map(strike => strike.note)

  if not strikes.is_empty() { @book.add(order, strikes) }
}

pub fn clear() {
  spec hanging = old design.order
  claim @book.strikes(hanging).is_empty() and @book.differs_only_in(hanging, old @book)

  @book.clear(design.order)
}
