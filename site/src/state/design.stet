// The chime that's being designed. It's kept in the browser, and each change to it can be undone.
import storage
import extra/undo
import ../rules/chime { Chime }

var history = undo.History<Chime>.new()

// The chime from before the slide that's going on. A slide that comes back to it is no change.
var before_slide: Chime? = none

live saved =
  storage.slot("chime", Chime(:major_pentatonic, :aluminum), on.outside_change: forget_changes())

pub live current = @saved.value
pub live order = @current.order()
pub live can_undo = @history.can_undo() or (@before_slide is some(start) and start != @current)

fn forget_changes() {
  @history.clear()
  @before_slide = none
}

pub fn change(alter: fn(edit Chime)) {
  end_slide()
  slide(alter)
  end_slide()
}

// All the changes that come before `end_slide` are one step to undo.
pub fn slide(alter: fn(edit Chime)) {
  // A tab that was asleep hasn't heard what the others saved.
  @saved.read_again()
  var next = copy @current
  alter(edit next)
  if next == @current { return }
  if @before_slide is none { @before_slide = @current }
  @saved.set(next)
}

pub fn end_slide() {
  if @before_slide.take() is some(start) and start != @current { @history.record(start) }
}

pub fn undo_change() {
  end_slide()
  @saved.read_again()
  var earlier = copy @current
  if @history.undo(edit earlier) { @saved.set(earlier) }
}
