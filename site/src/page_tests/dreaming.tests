// Dreams, as they're played on the page.
import json
import test_tabs { BrowserTab, becomes_true, css, wait }
import ../dreams/year { DreamNumber, dream }
import ../helpers/readings { advised, headings, top_bar, wax, ways_back }
import ../helpers/saves { saved_in, saved_turns, store, store_text }
import ../helpers/steps { act, ask, pick_dream, pick_night }
import ../helpers/tabs { open_page }
import ../helpers/turns { best_way }
import ../nights/chapter { Chapter }
import ../nights/nights { chapters }
import ../save { Progress, Save }

with test_tabs

fn follow_the_flame_to_the_gate(tab: BrowserTab) {
  loop {
    ask(tab)
    if advised(tab) == "Leave the palace" { return }
    tab.click(css(".advised"))
  }
}

// Another tab plays all but the last turn of what's on the screen, and this one leaves.
fn win(tab: BrowserTab, chapter: Chapter) {
  way = best_way(chapter)
  var save = saved_in(tab)
  save.nights[save.night_number] = Progress { turns: way[..way.size - 1].list() }
  store(tab, save)
  wait(1s)
  tab.click("Leave the palace")
  wait(1s)
}

fn take_an_action(tab: BrowserTab) {
  wait(600ms)  // Any sooner, and the press could be dropped as half of a double click.
  tab.click(css("#self-amber .offer:enabled:nth-child(1 of :enabled)"))
}

fn list_shows(tab: BrowserTab, labels: [Str]) -> Bool {
  tab.click(css("#tonight"))
  is_shown = labels.all(label => tab.is_visible(label))
  tab.click("Close")
  is_shown
}

test "the flame leads through all three mirrors of dream 3, to three flames" {
  set_time_limit(3m)
  tab = open_page()
  pick_dream(tab, "3")
  follow_the_flame_to_the_gate(tab)
  tab.click("Leave the palace")
  (turns, deeds) = (saved_turns(tab), dream(3).palace.deeds)
  expect turns.count(turn => turn.move == :step_both_ways) == 3
  expect turns.any(
    turn => turn.move is :perform(at) and deeds[at].loses is not none and deeds[at].gains is none
  )
  expect wax(tab) == "8 of 40 wax" and tab.count(css(".honors .won")) == 3
  expect tab.texts(css(".moral")) == [dream(3).ending]
  expect list_shows(tab, ["Dream 3, 3 of 3 flames", "1 of 365 dreams won"])
}

test "dreaming on opens the lowest dream that has no flame, from night 5 too" {
  set_time_limit(2m)
  tab = open_page()
  pick_dream(tab, "3")
  for (won, next) in [(3, 1), (1, 2), (2, 4)] {
    win(tab, dream(DreamNumber(won)))
    tab.click("Dream on")
    expect top_bar(tab) == "Dream {next}" and headings(tab) == ["You in the Guest Room"]
  }

  pick_night(tab, "Ilse")
  win(tab, chapters[4])
  tab.click("Dream on")
  expect top_bar(tab) == "Dream 4"
  expect list_shows(tab, ["Dream 4, 0 of 3 flames", "3 of 365 dreams won"])
}

test "when the last dream of the year is won, there's no dreaming on" {
  tab = open_page()
  nights = Map.of(List.filled_by(364, at => 1001 + at), number => (number, Progress { flames: 1 }))
  store(tab, Save { night_number: 1365, nights })
  win(tab, dream(365))
  expect tab.texts(css(".ending button")) == ["Play this night again"]
  expect list_shows(tab, ["365 of 365 dreams won"])
}

test "each dream keeps its own place, and is the same in another browser" {
  set_time_limit(2m)
  tab = open_page()
  tab.click("Step both ways")
  pick_dream(tab, "17")
  for _ in 0..2 { take_an_action(tab) }
  seventeen = tab.screen()
  pick_dream(tab, "18")
  take_an_action(tab)
  eighteen = tab.screen()
  tab.reload()
  expect tab.screen() == eighteen and top_bar(tab) == "Dream 18" and saved_turns(tab).size == 1
  pick_dream(tab, "17")
  expect tab.screen() == seventeen and saved_turns(tab).size == 2

  tab.click("Relight")
  expect saved_turns(tab).size == 2
  tab.click("Start again")
  friend = open_page(browser: "friend")
  pick_dream(friend, "17")
  expect tab.screen() == friend.screen()

  pick_dream(tab, "18")
  expect tab.screen() == eighteen
  pick_night(tab, "The Two Keys")
  expect wax(tab) == "18 of 20 wax"
}

test "a dream that's lost by one step has its way back, and is then won on the last wax" {
  set_time_limit(2m)
  doors = dream(1).palace.doors.filter_map(door => door.other_side(:hall))
  room = doors[each(0..doors.size)]
  tab = open_page()
  pick_dream(tab, "1")
  follow_the_flame_to_the_gate(tab)
  expect wax(tab) == "9 of 23 wax"
  for _ in 0..4 {
    act(tab, "amber", ["Go to the {room.title}", "Go to the Gate Hall"])
  }

  act(tab, "amber", ["Go to the {room.title}"])
  for _ in 0..2 {
    expect becomes_true(2s, () => ways_back(tab) == ["Turn back 1 action"])
    expect tab.texts(css(".ending button")) == ["Light a new candle", "Turn back 1 action"]
    tab.reload()
  }

  wait(2s)
  tab.click("Turn back 1 action")
  wait(1s)
  tab.click("Leave the palace")
  expect wax(tab) == "0 of 23 wax" and tab.count(css(".honors .won")) == 2
}

test "when another tab opens another dream, the question and the advice go, and nothing is erased" {
  set_time_limit(2m)
  (tab, other) = (open_page(), open_page())
  pick_dream(tab, "17")
  take_an_action(tab)
  is_answered = each(true, false)
  if is_answered { ask(tab) } else { tab.click("Ask the flame") }
  expect (advised(tab) is not none) == is_answered
  tab.click("Relight")
  expect tab.is_visible("Start again")
  pick_dream(other, "18")
  wait(1s)
  expect top_bar(tab) == "Dream 18" and tab.count(css("dialog, .hint, .advised")) == 0
  expect saved_in(tab).progress(1017).turns.size == 1
}

// The page before dreams wrote this, with three flames on night 1 and night 3 in the Cistern.
const shut_in_before_dreams: Str = embed "../old_saves/shut_in_before_dreams.json"

test "a save from before dreams opens as it was, and winning a dream leaves it so" {
  set_time_limit(2m)
  tab = open_page()
  store_text(tab, shut_in_before_dreams)
  tab.reload()
  for _ in 0..2 {
    expect headings(tab) == ["You in the Cistern"] and wax(tab) == "25 of 30 wax"
    expect becomes_true(2s, () => ways_back(tab) == ["Turn back 5 actions"])
    expect list_shows(tab, ["The Two Keys, 3 of 3 flames"])
    pick_night(tab, "Dream 1")
    win(tab, dream(1))
    pick_night(tab, "One Coin, Spent Twice")
  }
}

test "a save that names no real dream keeps whatever else it has" {
  tab = open_page()
  var save = json.decode<Save>(shut_in_before_dreams)
  save.nights[1002] = Progress { flames: 2 }
  save.night_number = each(1000, 1366)
  save.nights[save.night_number] = Progress { flames: 3 }
  save.last_dream = save.night_number - 1000
  store(tab, save)
  tab.reload()
  expect top_bar(tab) == "Night 5: Ilse"
  expect list_shows(tab, ["Dream 1, 0 of 3 flames", "1 of 365 dreams won"])
  pick_night(tab, "One Coin, Spent Twice")
  expect wax(tab) == "25 of 30 wax" and saved_in(tab).nights == save.nights
}

test "a column says where to give up what its self has just taken" {
  tab = open_page()
  pick_dream(tab, "1")
  act(tab, "amber", ["Step both ways", "Borrow the nightingale"])
  expect tab.has_text(css("#prose-amber p:last-child"), "give back the nightingale in the Aviary.")
  act(tab, "rose", ["Swear to keep silence"])
  expect tab.has_text(
    css("#prose-rose p:last-child"),
    "There is no room in this dream where you can",
  )
}
