// The panel that shows what the wind has played.
import icons { Icon }
import ./tables { AllCounts }
import ./play_button { PlayButton }
import ../rules/notes
import ../state/porch
import ../state/recording
import ./arrow_map { ArrowMap }
import ./note_colors { Chip }

const latest_shown = 9

pub view Listening() {
  <section class="panel listening">
    <div>
      <div class="row"><h2>"Which follows which"</h2><AllCounts/></div>
      <p class="muted">"Seen from above. Pick a tube for its arrows alone."</p>
    </div>
    <ArrowMap/>
    <LatestStrikes/>
    <div class="row">
      <span class="strike-count">
        {recording.current.strikes.size.with_noun("strike", "strikes")}
      </span>
      <button class="small end" disabled={porch.is_skipping} on.click={porch.skip_ahead()}>
        <Icon name={icons.fast_forward}/>
        "Skip 5 minutes"
      </button>
      <ClearButton/>
    </div>
    <Favorites/>
  </section>
}

pub view ClearButton() {
  <button
    class="small ghost"
    disabled={recording.current.strikes.is_empty()}
    on.click={recording.clear()}
  >
    "Clear"
  </button>
}

view LatestStrikes() {
  live count = recording.current.strikes.size

  <div class="chips latest" role="group" aria-label="The latest strikes">
    if @count == 0 {
      <span class="muted">"Nothing has struck yet. Fan a gust."</span>
    }
    for at in max(@count - latest_shown, 0)..@count { <Chip note={recording.current.strikes[at]}/> }
  </div>
}

view Favorites() {
  live phrases = recording.current.favorites()

  <div class="favorites">
    <h2>"The melodies it favors"</h2>
    if @phrases.is_empty() {
      <p class="muted">
        "Any four notes that the wind plays twice will show here. Keep fanning, or skip ahead."
      </p>
    }
    <ol>
      for phrase in @phrases {
        <li class="row">
          <span class="chips">
            for at, note in phrase.melody key at { <Chip note={note}/> }
          </span>
          <span class="muted">"{phrase.count.with_commas()} times"</span>
          <PlayButton melody={phrase.melody} name={notes.names(phrase.melody)}/>
        </li>
      }
    </ol>
  </div>
}
