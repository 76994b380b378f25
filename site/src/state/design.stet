// The chime that's being designed. It's kept in the browser, and each change to it can be undone.
import storage
import extra/undo
import ../rules/chime { Chime }

var history = undo.History<Chime>.new()

live saved =
  storage.slot("chime", Chime(:major_pentatonic, :aluminum), on.outside_change: @history.clear())

pub live current = @saved.value
pub live order = @current.order()
pub live can_undo = @history.can_undo()

pub fn change(alter: fn(edit Chime)) {
  var next = copy @current
  alter(edit next)
  if next == @current { return }
  @history.record(@current)
  @saved.set(next)
}

pub fn undo_change() {
  var earlier = copy @current
  if @history.undo(edit earlier) { @saved.set(earlier) }
}
