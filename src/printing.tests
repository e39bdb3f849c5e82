// What the tests of a printed result and of the papers share.
import test_tabs { BrowserTab, css }

// The size of upright A4 between margins of 2 cm, in pixels.
const paper_width = 642
pub const paper_height = 971.0

pub fn print(tab: BrowserTab) {
  tab.resize(paper_width, 1_000)
  tab.set_printing(true)
}

pub fn is_within_margins(tab: BrowserTab, selector: Str) -> Bool {
  tab.bounding_boxes(css(selector)).all(box => box.x >= 0 and box.x + box.width <= F64(paper_width))
}
