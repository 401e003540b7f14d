import test_tabs { becomes_true, css, role, wait }
import ../helpers { act, headings, meet_with_two_keys, open_page, pick_night, wax }

with test_tabs

test "the night can be played from the keyboard" {
  tab = open_page()
  tab.press("z")
  tab.press("a")
  expect becomes_true(10s, () => tab.is_focused("Step both ways"))
  tab.press("enter")
  expect headings(tab).size == 2
  tab.press("z")
  expect wax(tab) == "20 of 20 wax"
}

test "one press of Z takes back one action, however long it's held" {
  tab = open_page()
  meet_with_two_keys(tab)
  tab.key_down("z")
  for _ in 0..12 { tab.key_repeat("z") }
  tab.key_up("z")
  expect wax(tab) == "11 of 20 wax" and headings(tab)[1] == "Rose in the Pantry"
  tab.press("z")
  expect wax(tab) == "12 of 20 wax" and headings(tab)[1] == "Rose in the Library"
}

test "where the tools are only icons, the keyboard can find out which is which" {
  tab = open_page()
  tab.resize(1024, 768)
  tab.click("Step both ways")
  tab.focus(css("#tonight"))
  for command in commands {
    tab.press("tab")
    wait(1s)
    expect tab.count(role(:tooltip), showing: command.label) == 1
  }
}

test "a relight that's thought better of changes nothing" {
  tab = open_page()
  act(tab, "amber", ["Step both ways"])
  tab.press("r")
  expect tab.has_text(css("dialog"), "Start this night again?")
  tab.press("escape")
  expect wax(tab) == "18 of 20 wax"
}

test "a yes to relighting one night doesn't erase another" {
  set_time_limit(2m)
  (tab, other) = (open_page(), open_page())
  pick_night(tab, "The Last Dance")
  tab.click("Step right")
  pick_night(tab, "The Two Keys")
  tab.click("Step both ways")
  tab.click("Relight")
  pick_night(other, "The Last Dance")
  if tab.is_visible("Start again") { tab.click("Start again") }
  expect wax(other) == "27 of 28 wax"
}

type Meanwhile = nothing | another_night | a_turn | a_turn_back

test "the question about relighting lasts only while the night is as it was when it was asked" {
  set_time_limit(2m)
  meanwhile: Meanwhile = each(:nothing, :another_night, :a_turn, :a_turn_back)
  (tab, other) = (open_page(), open_page())
  act(tab, "amber", ["Step both ways", "Borrow the brass key"])
  tab.click("Relight")
  match meanwhile {
    :nothing => {}
    :another_night => pick_night(other, "The Last Dance")
    :a_turn => act(other, "rose", ["Go to the Pantry"])
    :a_turn_back => other.click("Turn back")
  }

  expect tab.is_visible("Start again") == (meanwhile == :nothing)
}

test "keys do nothing to the night while the help is open" {
  tab = open_page()
  act(tab, "amber", ["Step both ways"])
  tab.click("How to play")
  tab.press("z")
  expect tab.has_text(role(:dialog), "You all burn one candle.")
  tab.click("Close")
  expect tab.count(role(:dialog)) == 0 and wax(tab) == "18 of 20 wax"
}

test "nothing that's pressed at random breaks the page" {
  set_time_limit(2m)
  open_page().run_random_steps(80)
}
