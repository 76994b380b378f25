// The panel in which the chime is designed.
import icons { Icon }
import ../state/design
import ./workshop { Workshop }

pub view Designing() {
  <section class="panel designing">
    <div class="row">
      <h2>"Your chime"</h2>
      <button
        class="small ghost end"
        disabled={not design.can_undo}
        on.click={design.undo_change()}
      >
        <Icon name={icons.undo_2}/>"Undo"
      </button>
    </div>
    <Workshop/>
  </section>
}
