// What has been heard, and the record of the order that's hanging.
import ../rules/logbook { Logbook }
import ../rules/motion { Strike }
import ./design

var book = Logbook()

pub live current = @book.record_of(design.order)
pub live arrows = @current.arrows()

// Most frames have no strikes, and needn't have the arrows worked out again.
pub fn add(strikes: [Strike]) {
  if not strikes.is_empty() { @book.add(design.order, strikes) }
}

pub fn clear() { @book.clear(design.order) }
