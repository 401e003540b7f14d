// Opening the page.
import test_tabs { BrowserTab, open_blank_tab }
import ../rules/night { Turn }
import ../search/searcher { Searcher }
import ./saves { store_text }
import ./screen { phone_height }

// The window is 1280 by 800, unless it's a phone's, which is 390 by 740 and has a touch screen. A
// still page has asked for less motion, so its picture can be read back. `saved` is in the browser
// before the page loads.
pub fn open_page(
  is_phone: Bool = false,
  is_still: Bool = false,
  saved: Str? = none,
  browser: Str = "tab",
) -> BrowserTab {
  tab = open_blank_tab(browser: browser)
  tab.set_frame_rate(4)  // Painting is most of a test's time.
  if is_still { tab.set_reduced_motion(true) }
  if is_phone {
    tab.add_touch_screen()
    tab.resize(390, phone_height)
  }

  if saved is some(text) { store_text(tab, text) }
  tab.visit("/")
  tab
}

// This is a browser that can't fetch the worker's script.
pub data Offline {}

pub Offline is Searcher {
  fn search(self, _night_number: Int, _turns: [Turn]) -> Searcher.search { :no_worker }
}
