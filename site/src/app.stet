import icons { Icon }
import widgets/dialog
import ./audio/speaker { Speaker }
import ./audio/synthesizer { Synthesizer }
import ./rules/logbook { Logbook }
import ./rules/motion { Motion }
import ./rules/record { Record }
import ./state/mallet
import ./state/porch
import ./state/sound
import ./views/designing { Designing }
import ./views/listening { ClearButton, Listening }
import ./views/stage { Stage }

with Speaker = Synthesizer {}

// No handler or task can go round the claims on `porch.advance`, to make strikes or record them.
claim never uses Motion.run except [porch.advance]
claim never uses Logbook.add except [porch.advance]
claim never uses Record.add except [Logbook.add]

// Only the Clear button clears a record.
claim never uses Logbook.clear except [ClearButton]

// Only the wind and the mallet sound a tube.
claim never uses sound.ring except [porch.advance, mallet.hit]
claim never uses Speaker.play except [sound.ring]

view Page() {
  <div class="porch dark">
    <header class="beam">
      <h1>"Porch Wind Chimes"</h1>
      <p>"Hang some tubes, fan a breeze, and hear which melodies they favor."</p>
      <SoundButton/>
    </header>
    <main>
      <Stage/>
      <Designing/>
      <Listening/>
    </main>
    <dialog.ConfirmDialog/>
  </div>
}

view SoundButton() {
  <button
    class.primary={sound.switch == :untouched}
    disabled={sound.switch == :unavailable}
    on.click={sound.toggle()}
  >
    match sound.switch {
      :on => { <Icon name={icons.volume_x}/> "Mute" }
      :untouched | :off => { <Icon name={icons.volume_2}/> "Turn sound on" }
      :unavailable => "No sound here"
    }
  </button>
}
