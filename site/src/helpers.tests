import test_tabs { BrowserTab, open_tab }

pub fn open_game() -> BrowserTab {
  tab = open_tab("/")
  tab.resize(1280, 800)
  tab.set_frame_rate(4)
  tab
}
