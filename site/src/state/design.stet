// The chime that's being designed. It's kept in the browser, and each change to it can be undone.
import storage
import extra/undo
import ../rules/chime { Chime }

var history = undo.History<Chime>.new()
var is_sliding = false

live saved =
  storage.slot("chime", Chime(:major_pentatonic, :aluminum), on.outside_change: @history.clear())

pub live current = @saved.value
pub live order = @current.order()
pub live can_undo = @history.can_undo()

pub fn change(alter: fn(edit Chime)) {
  end_slide()
  slide(alter)
  end_slide()
}

// All the changes that come before `end_slide` are one step to undo.
pub fn slide(alter: fn(edit Chime)) {
  // A tab that was asleep hasn't heard what the others saved.
  @saved.read_again()
  var next = copy @current
  alter(edit next)
  if next == @current { return }
  if not @is_sliding { @history.record(@current) }
  @is_sliding = true
  @saved.set(next)
}

pub fn end_slide() { @is_sliding = false }

pub fn undo_change() {
  end_slide()
  @saved.read_again()
  var earlier = copy @current
  if @history.undo(edit earlier) { @saved.set(earlier) }
}
