// What the page says, as text.
import test_tabs { BrowserTab, css }

pub fn wax(tab: BrowserTab) -> Text { tab.texts(css(".wax")).join("") }

pub fn top_bar(tab: BrowserTab) -> Text { tab.texts(css("#tonight")).join("") }

pub fn headings(tab: BrowserTab) -> List<Text> { tab.texts(css("article h2")) }

pub fn pockets(tab: BrowserTab, voice: Str) -> List<Text> {
  tab.texts(css("#self-{voice} .pockets li"))
}

// The line between the palace and the prose.
pub fn notice(tab: BrowserTab) -> Text { tab.texts(css(".notice")).join("") }

// Whether the notice has the night's goal, and nothing else.
pub fn shows_the_goal(tab: BrowserTab) -> Bool {
  notice(tab).starts_with("Leave by the gate") and tab.count(css(".notice p")) == 1
}

// The label of the offer that's marked as advised.
pub fn advised(tab: BrowserTab) -> Text? {
  if tab.count(css(".advised")) == 0 { none } else { tab.attribute(css(".advised"), "aria-label") }
}

// The labels of the offers to turn back, leaving out the tool of that name.
pub fn ways_back(tab: BrowserTab) -> List<Text> {
  tab.texts(css("button:not(.tools *)")).filter(label => label.starts_with("Turn back "))
}

// The rooms that a self's column has described, in order.
pub fn scenes(tab: BrowserTab, voice: Str) -> List<Text> { tab.texts(css("#prose-{voice} b")) }
