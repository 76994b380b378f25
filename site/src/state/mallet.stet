// The mallet, which taps a tube or plays a melody. Its blows say nothing about what the wind
// favors, so they aren't recorded.
import ../audio/speaker { Speaker }
import ../rules/notes { Note, Pitch }
import ./sound

// During a call the speaker doesn't wake at all, so after this long the mallet goes ahead unheard.
const longest_wait = 2s

// What it's playing, or played last.
pub var melody: List<Pitch> = []

pub action tap(note: Note) {
  restart if running

  claim before sound.ring(tapped, _, is_by_mallet) { tapped == note and is_by_mallet }
  claim before Speaker.play(_) { Speaker.turn_on returned true }

  if not Speaker.is_awake() {
    waking = await sound.wake_and_wait(longest_wait)

    // The tap would sound as though the later click had made it.
    if waking.was_asked_again { return }
  }

  hit(note)
}

pub action play(pitches: List<Pitch>) {
  restart if running

  @melody = pitches
  var patience = longest_wait
  for pitch in pitches {
    waking = await sound.wake_and_wait(patience)

    // A speaker that doesn't wake holds the melody up only once.
    if waking.has_timed_out { patience = 0s }
    if Note.of(pitch) is some(note) { hit(note) }
    await sleep(450ms)
  }
}

fn hit(note: Note) {
  claim before sound.ring(rung, _, is_by_mallet) { rung == note and is_by_mallet }
  claim before Speaker.play(_) { Speaker.turn_on returned true }

  // Every blow asks for the sound. A tap that didn't wait hasn't asked yet, and after a wait that
  // timed out, the call that kept the speaker asleep may have ended.
  sound.wake()
  sound.ring(note, 250.0, is_by_mallet: true)
}
