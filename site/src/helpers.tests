import test_tabs { BrowserTab, open_tab }
import ./audio/speaker { Speaker, Tone }

// Opens the page in still air, with few frames, so that a long wait is quick.
pub fn open_porch() -> BrowserTab {
  tab = open_tab("/")
  tab.set_frame_rate(10)
  tab.click("Still")
  tab
}

pub data SilentSpeaker {}

pub SilentSpeaker is Speaker {
  fn turn_on(self) -> Bool { true }
  fn turn_off(self) {}
  fn play(self, _tone: Tone) {}
  fn set_wind(self, _strength: F64) {}
}
