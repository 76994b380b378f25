// The panel that shows what the wind has played.
import icons { Icon }
import ../state/porch
import ../state/recording
import ./arrow_map { ArrowMap }
import ./note_colors { Chip }

const latest_shown = 9

pub view Listening() {
  <section class="panel listening">
    <hgroup>
      <h2>"Which note follows which"</h2>
      <p>"Seen from above. Pick a tube for its arrows alone."</p>
    </hgroup>
    <ArrowMap/>
    <LatestStrikes/>
    <div class="row">
      <span class="strike-count">
        {recording.current.strikes.size.with_noun("strike", "strikes")}
      </span>
      <button class="small end" disabled={porch.is_skipping} on.click={porch.skip_ahead()}>
        <Icon name={icons.fast_forward}/>
        "Skip 5 minutes"
      </button>
      <button
        class="small ghost"
        disabled={recording.current.strikes.is_empty()}
        on.click={recording.clear()}
      >
        "Clear"
      </button>
    </div>
  </section>
}

view LatestStrikes() {
  live count = recording.current.strikes.size

  <div class="chips latest" role="group" aria-label="The latest strikes">
    if @count == 0 {
      <span class="muted">"Nothing has struck yet. Fan a gust."</span>
    }
    for at in max(@count - latest_shown, 0)..@count { <Chip note={recording.current.strikes[at]}/> }
  </div>
}
