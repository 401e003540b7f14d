// Steps and readings that the page's tests share.
import test_tabs { BrowserTab, css, open_blank_tab }

// Painting is most of a test's time, so this tab has few frames.
pub fn open_page() -> BrowserTab {
  tab = open_blank_tab()
  tab.set_frame_rate(4)
  tab.visit("/")
  tab
}

pub fn offer(voice: Str, label: Str) -> Text { css("#self-{voice} button[aria-label=\"{label}\"]") }

// Takes each of these offers in turn, in one self's column.
pub fn act(tab: BrowserTab, voice: Str, labels: [Str]) {
  for label in labels { tab.click(offer(voice, label)) }
}

pub fn wax(tab: BrowserTab) -> Text { tab.texts(css(".wax")).join("") }

pub fn headings(tab: BrowserTab) -> List<Text> { tab.texts(css("article h2")) }

pub fn pockets(tab: BrowserTab, voice: Str) -> List<Text> {
  tab.texts(css("#self-{voice} .pockets li"))
}

// On the first night, each self borrows a key, uses it and comes down to the gate, for ten wax.
pub fn meet_with_two_keys(tab: BrowserTab) {
  act(tab, "amber", ["Step both ways", "Borrow the brass key", "Wind the music box"])
  act(tab, "rose", ["Borrow the silver key", "Unlock the diary"])
  act(tab, "amber", ["Go to the Cloakroom", "Go to the Gate Hall"])
  act(tab, "rose", ["Go to the Pantry", "Go to the Gate Hall"])
}

// This goes on from there, for four more wax.
pub fn make_up(tab: BrowserTab) {
  act(tab, "amber", [
    "Go to the Cloakroom",
    "Give back the brass key",
    "Go to the Gate Hall",
    "Rejoin Rose",
  ])
}

pub fn pick_night(tab: BrowserTab, row: Str) {
  tab.click(css("#tonight"))
  tab.click(css(".night", showing: row))
}

// On the third night, this leaves one self with 25 wax, no coin for the ferry and no stair to climb.
pub const into_the_cistern: List<Text> =
  ["Step left", "Pay the Sibyl", "Go to the Orangery", "Go to the Jetty", "Go to the Cistern"]
