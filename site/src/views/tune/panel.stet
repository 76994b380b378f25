// The "Favor a tune" panel. It reads the tune once, and hands it to each of its parts.
import ../../rules/arranging
import ../../rules/sheet { Sheet }
import ../../rules/tune { Tune }
import ../../state/design
import ../../state/favoring
import ./advice { Advice }
import ./field { TuneField, UnreadWords }
import ./matching { LinkedNotes, MissingTubes, OutOfReach }
import ./semitones { Semitones }
import ./shifting { BestShift, ShiftButtons }
import ./wind_share { WindShare }

pub view TunePanel() {
  live sheet = Sheet.read(favoring.text)
  live tune = Tune.of(@sheet, favoring.shift, design.order)
  live steps = arranging.steps(@tune.notes)

  <TuneField/>
  <UnreadWords sheet={@sheet}/>
  if not favoring.text.is_blank() { <ShiftButtons/> }
  if not @tune.notes.is_empty() {
    <LinkedNotes tune={@tune.notes}/>
    <OutOfReach tune={@tune}/>
    <MissingTubes tune={@tune}/>
    <BestShift sheet={@sheet}/>
  }
  if @steps.is_empty() {
    <p class="muted">
      "The striker tends to go from a tube to its neighbor. Give it two or more different notes, and get the hanging order that suits them best."
    </p>
    <Semitones/>
  } else {
    <Advice tune={@tune} step_count={@steps.size}/>
    <WindShare steps={@steps}/>
  }
}
