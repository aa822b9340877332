import test_tabs { BrowserTab, TestColor, css, open_blank_tab, wait }

// Every frame has to be drawn in software, so the tests make do with few of them.
pub fn open_page(address: Str = "/", browser: Str = "tab") -> BrowserTab {
  tab = open_blank_tab(browser)
  tab.set_frame_rate(2)
  tab.resize(1000, 640)
  tab.visit(address)
  wait(500ms)
  tab
}

pub fn caption_of(tab: BrowserTab) -> Text { tab.texts(css("figcaption strong")).join("") }

// The colors along a slanted line through both noodles, and on across the floor.
pub fn sample(tab: BrowserTab) -> List<TestColor> {
  List.filled_by(40, i => tab.color_at(css("canvas"), 300.0 + 10.0 * F64(i), 100.0 + 9.0 * F64(i)))
}
