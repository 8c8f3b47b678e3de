// Steps that the page's tests share.
import test_tabs { BrowserTab, TestColor, css, open_tab }

// Frames are costly to draw in a test, and the game doesn't depend on their rate.
pub fn open_game() -> BrowserTab {
  tab = open_tab("/")
  tab.set_frame_rate(11)
  tab
}

// The legend's speed, bend, height and lost energy.
pub fn joules(tab: BrowserTab) -> List<F64> {
  tab.texts(css(".legend dd")).map(text => {
    text.replace(",", "").replace(" J", "").to_float() else panic("not a number of joules")
  })
}

pub fn hex(color: TestColor) -> Text { "#{color.r.hex(2)}{color.g.hex(2)}{color.b.hex(2)}" }
