// Asking the flame for its advice.
import test_tabs { becomes_true, css, wait }
import ../helpers/plays { meet_with_two_keys }
import ../helpers/readings { advised, notice, shows_the_goal, wax, ways_back }
import ../helpers/saves { go_to }
import ../helpers/steps { act, ask, pick_night }
import ../helpers/tabs { Offline, open_page }
import ../helpers/turns { at_the_jetty, paid_the_sibyl }
import ../search/searcher { Searcher }

with test_tabs

test "the flame names a self and its next action, and asking burns nothing" {
  tab = open_page()
  meet_with_two_keys(tab)
  ask(tab)
  expect tab.texts(css(".hint")) == ["The flame leans toward “Go to the Cloakroom” for Amber."]
  expect tab.count(css(".advised")) == 1 and wax(tab) == "10 of 20 wax"
  tab.click(css("#self-amber .advised"))
  expect tab.count(css(".hint")) == 0 and tab.count(css(".advised")) == 0
}

test "doing whatever the flame says earns all three flames" {
  set_time_limit(2m)
  tab = open_page()
  pick_night(tab, "One Coin, Spent Twice")
  while tab.is_enabled("Ask the flame") {
    ask(tab)
    tab.click(css(".advised"))
  }

  expect tab.count(css(".honors .won")) == 3
}

test "the flame says when a memory has been left behind for good" {
  tab = open_page()
  pick_night(tab, "Cold Iron")
  act(tab, "amber", ["Step both ways"])
  act(tab, "rose", ["Go to the Dressing Room", "Step right"])
  ask(tab)
  expect tab.has_text(css(".hint"), "1 memory is out of reach now")
}

test "the flame answers at the start of the last night" {
  set_time_limit(2m)
  tab = open_page()
  pick_night(tab, "Ilse")
  ask(tab)
  expect tab.texts(css(".hint")) == ["The flame leans toward “Step both ways”."]
}

test "the flame's answer is dropped if it comes after the reader has moved on" {
  tab = open_page()
  tab.click("Ask the flame")
  expect tab.is_visible("The flame wavers, thinking…")
  tab.click("Step both ways")
  wait(1s)
  expect tab.count(css(".hint")) == 0 and tab.count(css(".advised")) == 0
}

test "the flame answers when its worker can't be loaded" with Searcher = Offline {} {
  tab = open_page()
  ask(tab)
  expect tab.texts(css(".hint")) == ["The flame leans toward “Step both ways”."]
}

test "without a worker, the flame gives each kind of advice just the same"
    with Searcher = Offline {} {
  (step, advice) = each(
    ("Step both ways", "The flame leans toward “Borrow the brass key” for Amber."),
    ("Step left", "The flame gutters. There is no way out from here. Turn back 1 action"),
  )

  tab = open_page()
  tab.click(step)
  ask(tab)
  expect tab.texts(css(".hint")) == [advice]
}

test "an answer that the flame was asked for is dropped when another tab moves on" {
  tab = open_page()
  go_to(tab, 2, at_the_jetty)
  tab.press("a")
  is_answered = each(false, true)
  if is_answered { wait(1s) }
  expect ways_back(tab).is_empty() != is_answered
  go_to(tab, 2, paid_the_sibyl)
  always(() => ways_back(tab).is_empty(), () => wait(1s))
  tab.press("a")
  expect becomes_true(1s, () => ways_back(tab) == ["Turn back 2 actions"])
}

test "a refusal and the flame's advice each end the other, and opening the night ends either" {
  tab = open_page()
  meet_with_two_keys(tab)
  advice = "The flame leans toward “Go to the Cloakroom” for Amber."
  refusal = "Amber holds the brass key, but Rose holds the silver key. "
    + "The palace lends a guest one key, and never two."
  ask(tab)
  expect notice(tab) == advice
  act(tab, "amber", ["Rejoin Rose"])
  expect notice(tab) == refusal and advised(tab) is none
  ask(tab)
  expect notice(tab) == advice and advised(tab) == "Go to the Cloakroom"
  if each(false, true) { act(tab, "amber", ["Rejoin Rose"]) }
  pick_night(tab, "The Two Keys")
  expect shows_the_goal(tab) and advised(tab) is none and wax(tab) == "10 of 20 wax"
}

test "the flame's answer is dropped if a reunion is refused while it thinks" {
  tab = open_page()
  meet_with_two_keys(tab)
  tab.press("a")
  expect notice(tab) == "The flame wavers, thinking…"
  act(tab, "amber", ["Rejoin Rose"])
  wait(2s)
  expect tab.count(css(".refusal")) == 1 and tab.count(css(".goal, .hint, .advised")) == 0
}
