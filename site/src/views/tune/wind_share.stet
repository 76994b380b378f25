// Shows whether the wind really does favor the tune, so that two orders can be compared.
import ../../rules/arranging { Step }
import ../../rules/share { Share }
import ../../state/recording

pub view WindShare(steps: [Step]) {
  share = Share.of(recording.arrows, steps) else return

  <p class="muted share">
    "As they hang now, {share.percent().to_fixed(0)}% of the wind's steps have been steps of this tune ({share.in_tune.with_commas()} of {share.total.with_commas()})."
  </p>
}
