import icons { Icon }
import ../rules/notes { Pitch }
import ../state/mallet

// Plays some notes with the mallet, or stops them. `name` is what a screen reader calls them.
pub view PlayButton(melody: [Pitch], name: Str) {
  live is_playing = mallet.play.running and mallet.melody == melody
  live verb = if @is_playing { "Stop" } else { "Play" }

  <button
    class="small end"
    aria-label="{@verb} {name}"
    on.click={if @is_playing { mallet.play.stop() } else { mallet.play(melody) }}
  >
    <Icon name={if @is_playing { icons.square } else { icons.play }}/>
    {@verb}
  </button>
}
