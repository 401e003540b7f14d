// What the browser keeps, through a reload, in two tabs and in a damaged save.
import json
import test_tabs { css, role }
import ../helpers/plays { make_up, meet_with_two_keys }
import ../helpers/readings { headings, pockets, shows_the_goal, top_bar, wax }
import ../helpers/saves { every_night_won, saved_in, saved_text, store_text }
import ../helpers/steps { act, pick_night }
import ../helpers/tabs { open_page }
import ../save { Save }

with test_tabs

test "each night keeps its own place, through a reload too" {
  tab = open_page()
  act(tab, "amber", ["Step both ways", "Borrow the brass key"])
  pick_night(tab, "The Last Dance")
  expect wax(tab) == "28 of 28 wax"
  expect tab.has_text(css(".goal"), "with at least 2 of tonight’s 3 true memories")
  tab.click("Step right")
  tab.reload()
  expect headings(tab) == ["You in the Map Room"] and wax(tab) == "27 of 28 wax"
  pick_night(tab, "The Two Keys")
  expect pockets(tab, "amber") == ["Brass key"] and wax(tab) == "17 of 20 wax"
}

test "flames outlast playing a night again" {
  tab = open_page()
  meet_with_two_keys(tab)
  make_up(tab)
  tab.click("Leave the palace")
  tab.click("The next night")
  expect tab.texts(css("#tonight")) == ["Night 2: The Last Dance"]
  tab.click(css("#tonight"))
  tab.click("The Two Keys, 2 of 3 flames")
  tab.click("Play this night again")
  tab.click("Start again")
  tab.click(css("#tonight"))
  expect tab.is_visible("The Two Keys, 2 of 3 flames")
    and tab.is_visible("The Last Dance, 0 of 3 flames")
  expect tab.count(css(".flame.won")) == 2
}

test "two tabs play the same night, and one's turn clears the other's refusal" {
  set_time_limit(2m)
  (tab, other) = (open_page(), open_page())
  meet_with_two_keys(tab)
  act(other, "rose", ["Rejoin Amber"])
  expect other.count(role(:alert)) == 1
  tab.click("Relight")
  tab.click("Start again")
  expect other.count(role(:alert)) == 0 and wax(other) == "20 of 20 wax"
}

test "a tab that slept through a night's ending doesn't put the night back as it was" {
  tab = open_page()
  tab.click("Step both ways")
  store_text(tab, every_night_won, is_heard: false)
  act(tab, "amber", ["Borrow the brass key"])
  pick_night(tab, "The Two Keys")
  expect wax(tab) == "7 of 20 wax"
}

test "whatever is pressed in a tab that slept, it keeps the newer save and catches up with it" {
  tab = open_page()
  act(tab, "amber", ["Step both ways", "Borrow the brass key"])
  store_text(tab, every_night_won, is_heard: false)
  presses: List<Text> = each(["Wind the music box"], ["Turn back"], ["Relight", "Start again"])
  for label in presses { tab.click(label) }
  expect saved_in(tab) == json.decode<Save>(every_night_won)
  expect wax(tab) == "9 of 42 wax"
}

test "the page finds an old save, and shows the night that it was left on" {
  tab = open_page(saved: every_night_won)
  expect tab.texts(css("#tonight")) == ["Night 5: Ilse"] and wax(tab) == "9 of 42 wax"
  expect tab.count(css(".honors .won")) == 3
  tab.click(css("#tonight"))
  expect tab.count(css(".flame.won")) == 15
}

test "a damaged save is played as far as it makes sense" {
  turns = `[{"who":0,"move":"step_both_ways"},{"who":7,"move":"leave"}]`
  tab = open_page(saved: `{"night_number":-4,"nights":[[0,{"turns":` + turns + `}]]}`)
  act(tab, "rose", ["Go to the Pantry"])
  expect wax(tab) == "17 of 20 wax"
  store_text(tab, "not a save")
  tab.reload()
  expect wax(tab) == "20 of 20 wax"
}

test "a save that's cut short is lost whole, and the page starts afresh without a warning" {
  tab = open_page()
  afresh = tab.screen()
  meet_with_two_keys(tab)
  make_up(tab)
  tab.click("Leave the palace")
  text = saved_text(tab)
  store_text(tab, text.first_bytes(text.size - 1), is_heard: false)
  tab.reload()
  expect top_bar(tab) == "Night 1: The Two Keys" and wax(tab) == "20 of 20 wax"
  expect shows_the_goal(tab) and tab.count(role(:alert)) == 0 and tab.screen() == afresh
  tab.click(css("#tonight"))
  expect tab.count(css(".flame")) == 18 and tab.count(css(".flame.won")) == 0
}

test "a room that the page doesn't know, in one night, costs no flame and no other night" {
  tab = open_page(saved: every_night_won.replace("jetty", "boathouse"))
  pick_night(tab, "The Two Keys")
  tab.reload()
  expect wax(tab) == "7 of 20 wax"
  tab.click(css("#tonight"))
  expect tab.count(css(".flame.won")) == 15
}

test "the game can be played when nothing can be saved" {
  tab = open_page()
  tab.set_storage_full(true)
  act(tab, "amber", ["Step both ways", "Borrow the brass key"])
  expect wax(tab) == "17 of 20 wax"
}
