// Whether the sound is on, how the speaker is woken, and which tubes are ringing.
import ../audio/speaker { Speaker, Tone }
import ../rules/notes { Note }
import ../rules/rig
import ./design

// It's `untouched` until someone first turns it on.
pub type Switch = untouched | on | off | unavailable

pub var switch = Switch.untouched

// A recent blow to a tube, for the pictures to show. They show it even while the sound is off.
pub data Ring { key id: Int, note: Note, loudness: F64, seconds: F64, is_by_mallet: Bool }

const most_rings = 16

pub var rings: List<Ring> = []

// A tube that moves is drawn afresh, and would otherwise show its old blows again.
task forget_rings {
  restart on design.order

  @rings.clear()
}

// How often the speaker has been asked to wake.
var requests = 0

fn turn_on() {
  @requests += 1
  @switch = if Speaker.turn_on() { :on } else { :unavailable }
}

pub fn toggle() {
  if @switch != :on { return turn_on() }
  Speaker.turn_off()
  @switch = :off
}

// Call this from a click that asks to hear something. It never overrules someone who chose quiet.
pub fn wake() {
  claim if old @switch == :off { @switch == :off and Speaker.turn_on never called }

  // A browser can suspend the sound at any time, so it has to be asked again.
  claim if @switch == :on { Speaker.turn_on returned true }

  if @switch is :untouched | :on { turn_on() }
}

// How a wait for the speaker ended. It `was_asked_again` if anything else asked it to wake
// meanwhile.
pub data Waking { has_timed_out: Bool, was_asked_again: Bool }

// The speaker takes a moment to wake, and a tone before then would be lost. There's nothing to wait
// for while the sound is off.
pub fn wake_and_wait(patience: Duration) -> Waking {
  wake()
  own_request = @requests
  deadline = Clock.monotonic() + patience
  var has_timed_out = false
  while @switch == :on and not Speaker.is_awake() {
    has_timed_out = Clock.monotonic() >= deadline
    if has_timed_out { break }
    await sleep(10ms)
  }

  Waking { has_timed_out, was_asked_again: @requests != own_request }
}

pub fn set_wind(strength: F64) {
  if @switch == :on { Speaker.set_wind(strength) }
}

// Rings a tube that has been hit at this many millimeters a second.
pub fn ring(note: Note, speed: F64, is_by_mallet: Bool = false) {
  spec hanging = old design.current
  claim Speaker.play.calls.size <= 1
  claim Speaker.play.calls.size == if old @switch == :on and hanging.has(note) { 1 } else { 0 }
  claim before Speaker.play(tone) {
    any tube in hanging.tubes {
      tube.note == note and identical(tone.partials, tube.partials(hanging.metal))
    }
  }

  chime = design.current
  place = chime.place_of(note) else return
  partials = chime.tubes[place].partials(chime.metal)
  loudness = min(speed / 300.0, 1.0).pow(0.6)

  @rings.push(Ring {
    id: (@rings.last()?.id else 0) + 1,
    note,
    loudness,
    seconds: partials[0].seconds,
    is_by_mallet,
  })

  if @rings.size > most_rings { _ = @rings.remove(0) }

  pan = 0.6 * rig.toward_place(place, chime.tubes.size).x
  if @switch == :on { Speaker.play(Tone { partials, loudness, pan }) }
}
