import random
import test_tabs { becomes_true, css, wait }
import ../helpers/plays { go_into_the_cistern, go_to_the_jetty, meet_with_two_keys }
import ../helpers/random_play { play_out }
import ../helpers/readings { headings, notice, wax }
import ../helpers/saves { go_to }
import ../helpers/steps { act, ask, check_the_way_back, pick_night }
import ../helpers/tabs { Offline, open_page }
import ../nights/nights { chapters }
import ../search/searcher { Searcher }
import ../story/chronicle { tell }

with test_tabs

test "the flame names a self and its next action, and asking burns nothing" {
  tab = open_page()
  meet_with_two_keys(tab)
  ask(tab)
  expect tab.texts(css(".hint")) == ["The flame leans toward “Go to the Cloakroom” for Amber."]
  expect tab.count(css(".advised")) == 1 and wax(tab) == "10 of 20 wax"
  tab.click(css("#self-amber .advised"))
  expect tab.count(css(".hint")) == 0 and tab.count(css(".advised")) == 0
}

test "doing whatever the flame says earns all three flames" {
  set_time_limit(2m)
  tab = open_page()
  pick_night(tab, "One Coin, Spent Twice")
  while tab.is_enabled("Ask the flame") {
    ask(tab)
    tab.click(css(".advised"))
  }

  expect tab.count(css(".honors .won")) == 3
}

test "when the night is lost, the flame offers to turn back to the last hopeful moment" {
  tab = open_page()
  meet_with_two_keys(tab)

  // It takes 5 wax to finish from the hall, and 6 from the pantry.
  act(tab, "rose", [
    "Go to the Pantry",
    "Go to the Gate Hall",
    "Go to the Pantry",
    "Go to the Gate Hall",
  ])
  act(tab, "rose", ["Go to the Pantry", "Go to the Gate Hall", "Go to the Pantry"])
  ask(tab)
  tab.click("Turn back 3 actions")
  expect wax(tab) == "6 of 20 wax"
  expect headings(tab) == ["Amber in the Gate Hall", "Rose in the Gate Hall"]
}

const no_way_out = "The flame gutters. There is no way out from here."

test "when nobody can act, the flame offers a way back unasked, and again after a reload" {
  tab = open_page()
  pick_night(tab, "One Coin, Spent Twice")
  goal = notice(tab)
  expect goal.starts_with("Leave by the gate")
  go_to_the_jetty(tab)
  wait(2s)
  expect notice(tab) == goal
  go_into_the_cistern(tab)
  expect becomes_true(2s, () => notice(tab) == "{no_way_out} Turn back 5 actions")
  tab.reload()
  expect becomes_true(2s, () => notice(tab) == "{no_way_out} Turn back 5 actions")
  tab.click("Turn back 5 actions")
  expect headings(tab) == ["You in the Guest Room"] and wax(tab) == "30 of 30 wax"
  expect notice(tab) == goal
}

test "wherever a night stops dead there's a way back, and one action sooner the flame is quiet" {
  set_time_limit(2m)
  tab = open_page()
  var dice = random.new(7), dead_ends = 0
  for number, chapter in chapters {
    for _ in 0..60 {
      turns = play_out(chapter.palace, [], edit dice)
      if tell(chapter, turns).night.is_over() { continue }
      dead_ends += 1
      go_to(tab, number, turns[..turns.size - 1])
      wait(1s)
      expect notice(tab).starts_with("Leave by the gate")
      go_to(tab, number, turns)
      check_the_way_back(tab, number, turns)
    }
  }

  expect dead_ends >= 5
}

test "the flame says when a memory has been left behind for good" {
  tab = open_page()
  pick_night(tab, "Cold Iron")
  act(tab, "amber", ["Step both ways"])
  act(tab, "rose", ["Go to the Dressing Room", "Step right"])
  ask(tab)
  expect tab.has_text(css(".hint"), "1 memory is out of reach now")
}

test "the flame answers at the start of the last night" {
  set_time_limit(2m)
  tab = open_page()
  pick_night(tab, "Ilse")
  ask(tab)
  expect tab.texts(css(".hint")) == ["The flame leans toward “Step both ways”."]
}

test "an answer that comes after the reader has moved on is dropped" {
  tab = open_page()
  tab.click("Ask the flame")
  expect tab.is_visible("The flame wavers, thinking…")
  tab.click("Step both ways")
  wait(1s)
  expect tab.count(css(".hint")) == 0 and tab.count(css(".advised")) == 0
}

test "the flame answers when its worker can't be loaded" with Searcher = Offline {} {
  tab = open_page()
  ask(tab)
  expect tab.texts(css(".hint")) == ["The flame leans toward “Step both ways”."]
}

test "without a worker, it gives each kind of advice just the same" with Searcher = Offline {} {
  (step, advice) = each(
    ("Step both ways", "The flame leans toward “Borrow the brass key” for Amber."),
    ("Step left", "The flame gutters. There is no way out from here. Turn back 1 action"),
  )

  tab = open_page()
  tab.click(step)
  ask(tab)
  expect tab.texts(css(".hint")) == [advice]
}
