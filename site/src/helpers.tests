import test_tabs { BrowserTab, open_tab }

// Opens the page in still air, with few frames, so that a long wait is quick.
pub fn open_porch() -> BrowserTab {
  tab = open_tab("/")
  tab.set_frame_rate(10)
  tab.click("Still")
  tab
}
