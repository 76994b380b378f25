// The exact figures behind the pictures, each in a dialog.
import browser
import fields { Fields }
import icons { Icon }
import extra/data_table { column }
import widgets/dialog
import ../rules/notes
import ../rules/tubes
import ../state/design
import ../state/recording

// A button that opens a dialog of the same name.
view Details(title: Str, children: view()) {
  var is_open = false

  <button class="small ghost" on.click={@is_open = true}>{title}</button>
  if @is_open {
    <dialog.Dialog aria-label={title} on.close={@is_open = false}>
      <div class="stack">
        <div class="row">
          <h2>{title}</h2>
          <button class="small end" on.click={@is_open = false}>"Close"</button>
        </div>
        children()
      </div>
    </dialog.Dialog>
  }
}

data Cut { note: Text, pitch: Text, length: Text, hole: Text, ring: Text }
Cut is Fields

fn cut_of(tube: tubes.Tube, metal: tubes.Metal) -> Cut {
  Cut {
    note: notes.name(tube.note),
    pitch: "{tube.fundamental(metal).hertz.to_fixed(1)} Hz",
    length: "{tube.length(metal).to_fixed(0)} mm",
    hole: "{tube.hole(metal).to_fixed(0)} mm",
    ring: "{tube.fundamental(metal).seconds.to_fixed(1)} s",
  }
}

const cut_headings: List<(Text, Text)> = [
  ("note", "Tube"), ("pitch", "Pitch"), ("length", "Length"), ("hole", "Drill at"),
  ("ring", "Rings for"),
]

pub view CutList() {
  live cuts = design.current.tubes.map(tube => cut_of(tube, design.current.metal))
  live columns = cut_headings.map(
    ((field, label)) => column(field, label, sortable: false, numeric: field != "note")
  )
  live table = data_table.table(@cuts, cut => cut.note, @columns)

  <Details title="Cut list">
    <p>
      "{design.current.metal.label} tube, {tubes.diameter.to_fixed(0)} mm across with a {tubes.wall} mm wall, in hanging order."
    </p>
    <data_table.Table table={@table} label="Tubes to cut"/>
    <p class="muted">
      "These are an ideal tube's figures. For a real chime, cut long and trim by ear."
    </p>
  </Details>
}

data Count { from: Text, to: Text, times: Int }
Count is Fields

fn download_strikes() {
  Files.download(File(["{notes.names(recording.current.strikes)}\n"], "strikes.txt"))
}

pub view AllCounts() {
  <Details title="All counts">
    if recording.arrows.is_empty() {
      <p>"No note has followed another yet."</p>
    } else {
      <CountTable/>
      <button on.click={download_strikes()}>
        <Icon name={icons.download}/>"Download the strikes in order"
      </button>
    }
  </Details>
}

view CountTable() {
  live counts = recording.arrows.map(arrow => Count {
    from: notes.name(arrow.from),
    to: notes.name(arrow.to),
    times: arrow.count,
  })

  live columns = [column("from", "After"), column("to", "Came"), column("times", "Times")]
  live table = data_table.table(
    @counts,
    count => "{count.from} {count.to}",
    @columns,
    default_sort: "-times",
    is_paged: false,
  )

  <data_table.Table table={@table} label="Every arrow" style.max-height="55vh"/>
}
