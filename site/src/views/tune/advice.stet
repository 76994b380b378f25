// The tune's score, and the hanging order that's suggested for it.
import ../../rules/arranging
import ../../rules/tune { Tune }
import ../../state/design
import ../../state/favoring
import ../note_colors { Chip }
import ../play_button { PlayButton }
import ./semitones { Semitones, SourPairsLeft }

pub view Advice(tune: Tune, step_count: Int) {
  live score = arranging.side_by_side(design.order, tune.notes)
  live suggested = arranging.suggest(design.order, tune.notes, keeps_apart: favoring.keeps_apart)

  <div class="row">
    <p class="score" role="status">
      <strong>"{@score} of {step_count}"</strong>
      " steps side by side"
    </p>
    <PlayButton melody={tune.notes} name="your tune"/>
  </div>
  <Semitones/>
  if @suggested is some(order) {
    promised = arranging.side_by_side(order, tune.notes)
    <div class="suggestion">
      <p>
        if promised == @score {
          "This order would keep it at "
        } else {
          "This order would make it "
        }
        <strong>"{promised} of {step_count}"</strong>
      </p>
      <div class="chips">
        for note in order { <Chip note={note}/> }
      </div>
      if favoring.keeps_apart { <SourPairsLeft order={order}/> }
      <button class="primary" on.click={design.change(it => it.rehang(order))}>
        "Hang them this way"
      </button>
    </div>
  } else {
    // With the box ticked, an order that was passed over may have more steps, or fewer sour pairs.
    <p class="success">
      if not favoring.keeps_apart {
        "No other order of these tubes does better."
      } else if not arranging.sour_pairs(design.order).is_empty() {
        "No other order of these tubes has fewer sour pairs and at least this score."
      } else {
        "No other order of these tubes has a higher score and no sour pair."
      }
    </p>
  }
}
