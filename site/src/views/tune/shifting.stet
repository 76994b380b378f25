// The buttons that move the whole tune, and the offer of the shift that fits the tubes best.
import icons { Icon }
import ../../rules/fitting
import ../../rules/notes
import ../../rules/sheet { Sheet }
import ../../rules/tune { Shift, Tune, max_shift }
import ../../state/design
import ../../state/favoring

fn describe(shift: Shift) -> Text {
  if shift == 0 { return "No shift" }
  direction = if shift > 0 { "Up" } else { "Down" }
  "{direction} {shift.abs().with_noun("semitone", "semitones")}"
}

pub view ShiftButtons() {
  <div class="shifter" role="group" aria-label="The tune's shift">
    <button class="small" disabled={favoring.shift == -max_shift} on.click={favoring.shift_by(-1)}>
      <Icon name={icons.arrow_down}/>"Lower"
    </button>
    <p class="shift" role="status">{describe(favoring.shift)}</p>
    <button class="link" disabled={favoring.shift == 0} on.click={favoring.set_shift(0)}>
      "As written"
    </button>
    <button class="small" disabled={favoring.shift == max_shift} on.click={favoring.shift_by(1)}>
      <Icon name={icons.arrow_up}/>"Higher"
    </button>
  </div>
}

pub view BestShift(sheet: Sheet) {
  live fit = fitting.fit(sheet, favoring.shift, design.order)

  match @fit {
    :settled => {}
    :offer(shift) => <Offer shift={shift} tune={Tune.of(sheet, shift, design.order)}/>
    :needs_octaves => <p>
      "To get a shift that brings this tune within reach and keeps its melody, put an octave on every note."
    </p>
    :unreachable => <p>"No shift brings this tune within reach."</p>
  }
}

view Offer(shift: Shift, tune: Tune) {
  missing = tune.missing_from(design.order)

  <div class="offer">
    <p>
      if shift == 0 {
        "The tune fits best " <strong>"as written"</strong> ". "
      } else {
        <strong>{describe(shift)}</strong> " fits best. "
      }
      if missing.is_empty() {
        "Every note would have a tube."
      } else {
        "It would leave {notes.listed(missing)} without a tube."
      }
    </p>
    <button class="primary" on.click={favoring.set_shift(shift)}>"Move the tune"</button>
  </div>
}
