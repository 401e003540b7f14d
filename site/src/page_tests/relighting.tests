// Starting a night again, and the question that comes first.
import test_tabs { css, wait }
import ../helpers/plays { Situation, make_up, meet_with_two_keys, open_at, return_the_silver_key }
import ../helpers/readings { wax, ways_back }
import ../helpers/saves { go_to }
import ../helpers/steps { act, pick_night }
import ../helpers/tabs { open_page }
import ../helpers/turns { paced_until_dark }

with test_tabs

test "a relight that's thought better of changes nothing" {
  tab = open_page()
  act(tab, "amber", ["Step both ways"])
  tab.press("r")
  expect tab.has_text(css("dialog"), "Start this night again?")
  tab.press("escape")
  expect wax(tab) == "18 of 20 wax"
}

test "playing a night again asks first, and keeps its flames" {
  tab = open_page()
  meet_with_two_keys(tab)
  make_up(tab)
  return_the_silver_key(tab)
  tab.click("Leave the palace")
  ending = tab.screen()
  tab.click("Play this night again")
  expect tab.has_text(css("dialog"), "Start this night again?")
  tab.click("Cancel")
  expect tab.screen() == ending
  wait(1s)
  tab.click("Play this night again")
  tab.click("Start again")
  expect wax(tab) == "20 of 20 wax"
  tab.click(css("#tonight"))
  expect tab.is_visible("The Two Keys, 2 of 3 flames")
}

test "lighting a new candle asks first, and a no leaves the way back" {
  tab = open_page()
  go_to(tab, 0, paced_until_dark)
  wait(1s)
  tab.click("Light a new candle")
  expect tab.has_text(css("dialog"), "Start this night again?")
  tab.click("Cancel")
  expect wax(tab) == "0 of 20 wax" and ways_back(tab) == ["Turn back 6 actions"]
}

test "a yes to relighting one night doesn't erase another" {
  set_time_limit(2m)
  (tab, other) = (open_page(), open_page())
  pick_night(tab, "The Last Dance")
  tab.click("Step right")
  pick_night(tab, "The Two Keys")
  tab.click("Step both ways")
  tab.click("Relight")
  pick_night(other, "The Last Dance")
  if tab.is_visible("Start again") { tab.click("Start again") }
  expect wax(other) == "27 of 28 wax"
}

type Meanwhile = nothing | another_night | a_turn | a_turn_back

test "the question about relighting lasts only while the night is as it was when it was asked" {
  set_time_limit(2m)
  meanwhile: Meanwhile = each(:nothing, :another_night, :a_turn, :a_turn_back)
  (tab, other) = (open_page(), open_page())
  act(tab, "amber", ["Step both ways", "Borrow the brass key"])
  tab.click("Relight")
  match meanwhile {
    :nothing => {}
    :another_night => pick_night(other, "The Last Dance")
    :a_turn => act(other, "rose", ["Go to the Pantry"])
    :a_turn_back => other.click("Turn back")
  }

  expect tab.is_visible("Start again") == (meanwhile == :nothing)
}

test "an ending's question about relighting lasts only while the night is as it was" {
  set_time_limit(2m)
  (situation, button) =
    each((Situation.burned_out, "Light a new candle"), (Situation.won, "Play this night again"))
  meanwhile: Meanwhile = each(:nothing, :another_night, :a_turn_back)
  (tab, other) = (open_at(situation), open_page())
  tab.click(button)
  if meanwhile == :another_night { pick_night(other, "The Last Dance") }
  if meanwhile == :a_turn_back { other.click("Turn back") }
  wait(1s)
  expect tab.is_visible("Start again") == (meanwhile == :nothing)
}
