// What a reader does with the page's buttons and keys.
import test_tabs { BrowserTab, becomes_true, css }
import ../nights/nights { chapters }
import ../rules/night { Turn }
import ../search/way_out { best_way_out }
import ../story/chronicle { tell }
import ./readings { ways_back }
import ./saves { saved_turns }

pub fn offer(voice: Str, label: Str) -> Text { css("#self-{voice} button[aria-label=\"{label}\"]") }

pub fn turn_back_tool() -> Text { css(".tools [data-tip-keys=Z]") }

// Takes each of these offers in turn, in one self's column.
pub fn act(tab: BrowserTab, voice: Str, labels: [Str]) {
  for label in labels { tab.click(offer(voice, label)) }
}

pub fn hold(tab: BrowserTab, key: Str, repeats: Int = 2) {
  tab.key_down(key)
  for _ in 0..repeats { tab.key_repeat(key) }
  tab.key_up(key)
}

// Asks the flame, and waits for its answer.
pub fn ask(tab: BrowserTab) {
  tab.click("Ask the flame")
  expect becomes_true(30s, () => tab.count(css(".hint")) == 1)
}

pub fn pick_night(tab: BrowserTab, row: Str) {
  tab.click(css("#tonight"))
  tab.click(css(".night", showing: row))
}

pub fn pick_dream(tab: BrowserTab, typed: Str) {
  tab.click(css("#tonight"))
  tab.type("Dream number", typed)
  tab.click("Go")
}

// Takes the way back that the page offers from these turns. It has to erase as many as it says, and
// land on the latest position from which the guest can still leave.
pub fn check_the_way_back(tab: BrowserTab, night_number: Int, turns: [Turn]) {
  expect becomes_true(5s, () => ways_back(tab).size == 1)
  label = ways_back(tab)[0]
  tab.click(css("button:not(.tools *)", text: label))
  (chapter, kept) = (chapters[night_number], saved_turns(tab))
  expect label == "Turn back {(turns.size - kept.size).with_noun("action", "actions")}"
  expect kept == turns[..kept.size] and ways_back(tab).is_empty()
  expect best_way_out(chapter.palace, tell(chapter, kept).night) is not none
  expect best_way_out(chapter.palace, tell(chapter, turns[..kept.size + 1]).night) is none
}
