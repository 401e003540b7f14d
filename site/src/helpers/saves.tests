// Reading the browser's save, and writing it as another tab would.
import json
import test_tabs { BrowserTab }
import ../rules/night { Turn }
import ../save { Progress, Save }

// This isn't taken from game.stet, so that a change there, which would lose readers' saves, fails.
const save_key = "one-candle"

// This is how the page saved in January 2027. A change that breaks it breaks readers' saves too, so
// don't make it afresh.
pub const every_night_won: Str = embed "../old_saves/every_night_won.json"

pub fn saved_text(tab: BrowserTab) -> Text {
  tab.stored(:local, save_key) else panic("nothing is saved")
}

pub fn saved_in(tab: BrowserTab) -> Save { json.decode<Save>(saved_text(tab)) }

// The turns of the night that the save was left on.
pub fn saved_turns(tab: BrowserTab) -> List<Turn> {
  save = saved_in(tab)
  save.progress(save.night_number).turns
}

// A write that isn't heard is one that the tab slept through.
pub fn store_text(tab: BrowserTab, text: Str, is_heard: Bool = true) {
  tab.store(:local, save_key, text, is_heard: is_heard)
}

pub fn store(tab: BrowserTab, save: Save, is_heard: Bool = true) {
  store_text(tab, json.encode(save), is_heard: is_heard)
}

// The page comes to this position as it would if another tab had played it.
pub fn go_to(tab: BrowserTab, night_number: Int, turns: [Turn], is_heard: Bool = true) {
  var save = Save { night_number }
  save.nights[night_number] = Progress { turns: turns.list() }
  store(tab, save, is_heard: is_heard)
}
