// The panel in which the chime is designed.
import icons { Icon }
import widgets/tabs
import ../state/design
import ./bench { Bench }
import ./tables { CutList }
import ./tune/panel { TunePanel }
import ./workshop { Workshop }

table Job | label: Str {
  hang    | "Hang tubes"
  cut     | "Cut and drill"
  favor   | "Favor a tune"
}

pub view Designing() {
  var job = Job.hang

  <section class="panel designing">
    <div class="row">
      <h2>"Your chime"</h2>
      <CutList/>
      <button class="small ghost" disabled={not design.can_undo} on.click={design.undo_change()}>
        <Icon name={icons.undo_2}/>"Undo"
      </button>
    </div>
    <tabs.Tabs
      id="jobs"
      aria-label="Ways to design"
      items={Job.all}
      selected={@job}
      on.select={@job = value}
    >
      view label(item) { {item.label} }
    </tabs.Tabs>
    <tabs.Panel id="jobs" class="job">
      match @job {
        :hang => <Workshop/>
        :cut => <Bench/>
        :favor => <TunePanel/>
      }
    </tabs.Panel>
  </section>
}
