import json
import test_tabs { BrowserTab, css, open_tab, wait }
import ./audio/speaker { Speaker, Tone }
import ./rules/chime { Chime }
import ./rules/notes { Note }
import ./rules/sheet { Sheet }
import ./rules/tune { Shift, Tune }

// The label of the box in the tune panel.
pub const apart = "Keep semitones apart"

// The chime that the page starts with, which is C5 D5 E5 G5 A5 C6.
pub fn pentatonic() -> Chime { Chime(:major_pentatonic, :aluminum) }

// Its notes with C6 before C5, so that the first tube of a name can't pass for the lowest.
pub const c6_first: List<Note> = [84, 72, 74, 76, 79, 81]

pub fn tune_of(text: Str, hung: [Note], shift: Shift = 0) -> Tune {
  Tune.of(Sheet.read(text), shift, hung)
}

// Opens the page in still air, with few frames, so that a long wait is quick.
pub fn open_porch() -> BrowserTab {
  tab = open_tab("/")
  tab.set_frame_rate(10)
  tab.click("Still")
  tab
}

pub fn open_bench() -> BrowserTab {
  tab = open_porch()
  tab.click("Cut and drill")
  tab
}

pub fn show_tune_panel(tab: BrowserTab) { tab.click("Favor a tune") }

pub fn open_tune_panel() -> BrowserTab {
  tab = open_porch()
  show_tune_panel(tab)
  tab
}

pub fn open_with_tune(text: Str) -> BrowserTab {
  tab = open_tune_panel()
  tab.type("Your tune", text)
  tab
}

pub fn reload_to_tune_panel(tab: BrowserTab) {
  tab.reload()
  show_tune_panel(tab)
}

// Saves a chime as another tab would. A tab that's asleep doesn't hear of it.
pub fn store_chime(tab: BrowserTab, saved: Chime, is_heard: Bool = true) {
  tab.store(:local, "chime", json.encode(saved), is_heard: is_heard)
}

// The notes round the map.
pub fn hung(tab: BrowserTab) -> Text { tab.texts(css(".map .note text")).join(" ") }

// The tune's notes, as the panel shows them.
pub fn shown(tab: BrowserTab) -> Text { tab.texts(css(".linked .note-chip")).join(" ") }

pub fn score(tab: BrowserTab) -> Text { tab.texts(css(".score strong")).join(" ") }

pub fn shift_shown(tab: BrowserTab) -> Text { tab.texts(css(".shift")).join(" ") }

pub fn suggested(tab: BrowserTab) -> Text { tab.texts(css(".suggestion .note-chip")).join(" ") }

// The sentences that come with the suggested order.
pub fn promises(tab: BrowserTab) -> List<Text> { tab.texts(css(".suggestion p")) }

// Plays a brisk breeze aloud, and then lets the chime come to rest.
pub fn play_for(tab: BrowserTab, time: Duration) {
  tab.click("Turn sound on")
  tab.click("Brisk")
  wait(time)
  tab.click("Still")
  wait(10s)
}

// The name of each note that the speaker has played, worked out from its pitch.
pub fn heard() -> List<Text> {
  Speaker.play.calls.map(call => {
    number = 69.0 + 12.0 * (call.args.tone.partials[0].hertz / 440.0).log2()
    notes.name(Note.of(number.round().to_int() else 0) else panic("that pitch is no tube's"))
  })
}

// How often each note followed each other one, going by what the speaker played.
pub fn heard_pairs() -> Map<(Text, Text), Int> {
  played = heard()
  var pairs = Map<(Text, Text), Int>()
  for at in 1..played.size { pairs.get_or_insert((played[at - 1], played[at]), 0) += 1 }
  pairs
}

// One that never wakes is like a phone's during a call.
pub data SilentSpeaker { wakes: Bool = true }

pub SilentSpeaker is Speaker {
  fn turn_on(self) -> Bool { true }
  fn turn_off(self) {}
  fn is_awake(self) -> Bool { @wakes }
  fn play(self, _tone: Tone) {}
  fn set_wind(self, _strength: F64) {}
}
