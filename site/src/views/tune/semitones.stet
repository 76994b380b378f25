// The box that keeps semitones apart, and the sour pairs that hang now or would.
import ../../rules/arranging { SourPair }
import ../../rules/notes { Note }
import ../../state/design
import ../../state/favoring

fn listed_pairs(pairs: [SourPair]) -> Text {
  pairs.map(pair => "{notes.name(pair.lower)} and {notes.name(pair.upper)}").join("; ")
}

pub view Semitones() {
  live sour = arranging.sour_pairs(design.order)

  <label>
    <input
      type="checkbox"
      checked={favoring.keeps_apart}
      on.change={favoring.set_keeps_apart(checked)}
    />
    "Keep semitones apart"
  </label>
  if not favoring.keeps_apart { return }
  <p class="sour" class.warning={not @sour.is_empty()} role="status">
    match @sour.size {
      0 => "No sour pair hangs now."
      1 => "1 sour pair hangs now: {listed_pairs(@sour)}."
      else => "{@sour.size} sour pairs hang now: {listed_pairs(@sour)}."
    }
  </p>
}

pub view SourPairsLeft(order: [Note]) {
  left = arranging.sour_pairs_left(design.order, order)

  if left.kept.is_empty() and left.made.is_empty() { <p>"It would have no sour pair."</p> }
  if not left.kept.is_empty() {
    <p class="warning">"Still together: {listed_pairs(left.kept)}."</p>
  }
  if not left.made.is_empty() {
    <p class="warning">"Newly together: {listed_pairs(left.made)}."</p>
  }
}
