// Scrolling, and seeing what shows. A test can't ask a tab how high its window is, so it has to
// say.
import test_tabs { BrowserTab, css }

pub const phone_height = 740

// This is a phone on its side, under the browser's own bars. The page is twice as tall.
pub const short_window = 290

// Turns the wheel over the target twice, since the box that it's in scrolls first, and then the
// page.
pub fn scroll(tab: BrowserTab, over: Str, down_by: F64) {
  for _ in 0..2 { tab.scroll_by(over, 0.0, down_by) }
}

// Whether all of it is in a window of that height, and none is scrolled out of the box that it's
// `inside`.
pub fn shows_whole(tab: BrowserTab, target: Str, height: Int, inside: Text = css("html")) -> Bool {
  (box, frame) = (tab.bounding_box(target), tab.bounding_box(inside))
  is_between(box.x, box.width, max(frame.x, 0.0), frame.x + frame.width)
    and is_between(box.y, box.height, max(frame.y, 0.0), min(frame.y + frame.height, F64(height)))
}

// Whether any of a self's column is past the side of the page. It may be taller than the window.
pub fn has_slid_off(tab: BrowserTab, voice: Str) -> Bool {
  (column, page) = (tab.bounding_box(css("#self-{voice}")), tab.bounding_box(css("html")))
  not is_between(column.x, column.width, 0.0, page.width)
}

// A scroll is rounded to whole pixels, so this allows for half of one.
fn is_between(start: F64, length: F64, low: F64, high: F64) -> Bool {
  low - start < 0.5 and start + length - high < 0.5
}
