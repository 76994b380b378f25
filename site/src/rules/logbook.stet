// All that the wind has played. Each hanging order has a record of its own, so its arrows are never
// mixed with another's, and they come back if that order is hung again.
import ./motion { Strike }
import ./notes { Note }
import ./record { Record }

pub type Logbook { records: Map<List<Note>, Record> }

pub fn Logbook.new() -> Logbook {
  claim every order: List<Note> { result.strikes(order).is_empty() }

  Logbook { records: Map() }
}

pub spec fn Logbook.strikes(self, order: List<Note>) -> [Note] {
  if @records.get(order) is some(kept) { kept.strikes } else { [] }
}

pub fn Logbook.record_of(self, order: List<Note>) -> Record {
  claim result.strikes == @strikes(order)

  @records.get(order) else Record()
}

pub fn Logbook.add(edit self, order: List<Note>, played: [Strike]) {
  claim @strikes(order) == (old self).strikes(order) + played.map(strike => strike.note)
  claim @differs_only_in(order, old self)

  edit kept = @records.get_or_insert(order, Record())
  for strike in played { kept.add(strike.note) }
}

pub fn Logbook.clear(edit self, order: List<Note>) {
  claim @strikes(order).is_empty()
  claim @differs_only_in(order, old self)

  _ = @records.swap_remove(order)
}

pub spec fn Logbook.differs_only_in(self, order: List<Note>, earlier: Logbook) -> Bool {
  every other: List<Note> {
    other == order or identical(@records.get(other), earlier.records.get(other))
  }
}
