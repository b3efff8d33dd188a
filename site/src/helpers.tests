import test_tabs { BrowserTab, css, open_tab, wait }

// Opens contest 7 and starts its show.
pub fn start_show(frame_rate: Int = 20) -> BrowserTab {
  tab = open_tab("/?contest=7")
  tab.set_frame_rate(frame_rate)
  tab.click("Start the show")
  tab
}

pub fn hold_key(tab: BrowserTab, key: Str, time: Duration) {
  tab.key_down(key)
  wait(time)
  tab.key_up(key)
}

// This is the first sentence of what a screen reader is told about the canvas.
pub fn standings(tab: BrowserTab) -> Text { tab.name_of(css("canvas")).cut('.').0 }

pub fn whereabouts(tab: BrowserTab) -> Text {
  (tab.name_of(css("canvas")).cut_text("Douze is ").1 else "").replace(".", "")
}
