// Steps and readings that the page's tests share.
import test_tabs { BrowserTab, becomes_true, css }
import ./helpers/saves { saved_turns }
import ./nights/nights { chapters }
import ./rules/night { Turn }
import ./search/way_out { best_way_out }
import ./story/chronicle { tell }

pub fn offer(voice: Str, label: Str) -> Text { css("#self-{voice} button[aria-label=\"{label}\"]") }

// Takes each of these offers in turn, in one self's column.
pub fn act(tab: BrowserTab, voice: Str, labels: [Str]) {
  for label in labels { tab.click(offer(voice, label)) }
}

pub fn wax(tab: BrowserTab) -> Text { tab.texts(css(".wax")).join("") }

pub fn headings(tab: BrowserTab) -> List<Text> { tab.texts(css("article h2")) }

pub fn pockets(tab: BrowserTab, voice: Str) -> List<Text> {
  tab.texts(css("#self-{voice} .pockets li"))
}

// On the first night, each self borrows a key, uses it and comes down to the gate, for ten wax.
pub fn meet_with_two_keys(tab: BrowserTab) {
  act(tab, "amber", ["Step both ways", "Borrow the brass key", "Wind the music box"])
  act(tab, "rose", ["Borrow the silver key", "Unlock the diary"])
  act(tab, "amber", ["Go to the Cloakroom", "Go to the Gate Hall"])
  act(tab, "rose", ["Go to the Pantry", "Go to the Gate Hall"])
}

// This goes on from there, for four more wax.
pub fn make_up(tab: BrowserTab) {
  act(tab, "amber", [
    "Go to the Cloakroom",
    "Give back the brass key",
    "Go to the Gate Hall",
    "Rejoin Rose",
  ])
}

// After the meeting, this burns the other ten wax.
pub fn pace_until_dark(tab: BrowserTab) {
  for _ in 0..5 {
    act(tab, "amber", ["Go to the Pantry", "Go to the Gate Hall"])
  }
}

// After making up, this leaves one wax, at the gate.
pub fn return_the_silver_key(tab: BrowserTab) {
  act(tab, "amber", ["Go to the Pantry", "Go to the Library", "Give back the silver key"])
  act(tab, "amber", ["Go to the Pantry", "Go to the Gate Hall"])
}

// On the last night, this takes ten wax.
pub fn divide_in_four(tab: BrowserTab) {
  act(tab, "amber", [
    "Step both ways",
    "Put on the sun mask",
    "Go to the Dressing Room",
    "Step both ways",
  ])
  act(tab, "rose", ["Put on the moon mask", "Go to the Gallery", "Step both ways"])
}

pub fn pick_night(tab: BrowserTab, row: Str) {
  tab.click(css("#tonight"))
  tab.click(css(".night", showing: row))
}

pub fn pick_dream(tab: BrowserTab, typed: Str) {
  tab.click(css("#tonight"))
  tab.type("Dream number", typed)
  tab.click("Go")
}

pub fn top_bar(tab: BrowserTab) -> Text { tab.texts(css("#tonight")).join("") }

// On the third night, this leaves one self with 25 wax, no coin for the ferry and no stair to
// climb.
pub const into_the_cistern: List<Text> = [
  "Step left", "Pay the Sibyl", "Go to the Orangery", "Go to the Jetty", "Go to the Cistern",
]

pub fn turn_back_tool() -> Text { css(".tools [data-tip-keys=Z]") }

// The labels of the offers to turn back, leaving out the tool of that name.
pub fn ways_back(tab: BrowserTab) -> List<Text> {
  tab.texts(css("button:not(.tools *)")).filter(label => label.starts_with("Turn back "))
}

// Takes the way back that the page offers from these turns. It has to erase as many as it says, and
// land on the latest position from which the guest can still leave.
pub fn check_the_way_back(tab: BrowserTab, night_number: Int, turns: [Turn]) {
  expect becomes_true(5s, () => ways_back(tab).size == 1)
  label = ways_back(tab)[0]
  tab.click(css("button:not(.tools *)", text: label))
  (chapter, kept) = (chapters[night_number], saved_turns(tab))
  expect label == "Turn back {(turns.size - kept.size).with_noun("action", "actions")}"
  expect kept == turns[..kept.size] and ways_back(tab).is_empty()
  expect best_way_out(chapter.palace, tell(chapter, kept).night) is not none
  expect best_way_out(chapter.palace, tell(chapter, turns[..kept.size + 1]).night) is none
}
