import json
import sim { always }
import test_tabs { becomes_true, css, role, wait }
import ./helpers/plays { make_up, meet_with_two_keys }
import ./helpers/readings { headings, pockets, wax, ways_back }
import ./helpers/saves { every_night_won, go_to, saved_in, store_text }
import ./helpers/steps { act, pick_night }
import ./helpers/tabs { open_page }
import ./helpers/turns {
  at_the_jetty, in_the_cistern, paced_until_dark, paced_until_wax_is, paid_the_sibyl, turns_of,
}

with test_tabs

test "each night keeps its own place, through a reload too" {
  tab = open_page()
  act(tab, "amber", ["Step both ways", "Borrow the brass key"])
  pick_night(tab, "The Last Dance")
  expect wax(tab) == "28 of 28 wax"
  expect tab.has_text(css(".goal"), "with at least 2 of tonight’s 3 true memories")
  tab.click("Step right")
  tab.reload()
  expect headings(tab) == ["You in the Map Room"] and wax(tab) == "27 of 28 wax"
  pick_night(tab, "The Two Keys")
  expect pockets(tab, "amber") == ["Brass key"] and wax(tab) == "17 of 20 wax"
}

test "flames outlast playing a night again" {
  tab = open_page()
  meet_with_two_keys(tab)
  make_up(tab)
  tab.click("Leave the palace")
  tab.click("The next night")
  expect tab.texts(css("#tonight")) == ["Night 2: The Last Dance"]
  tab.click(css("#tonight"))
  tab.click("The Two Keys, 2 of 3 flames")
  tab.click("Play this night again")
  tab.click("Start again")
  tab.click(css("#tonight"))
  expect tab.is_visible("The Two Keys, 2 of 3 flames")
    and tab.is_visible("The Last Dance, 0 of 3 flames")
  expect tab.count(css(".flame.won")) == 2
}

test "undoing the wrong promise still gets you out, but without the third memory" {
  tab = open_page()
  pick_night(tab, "The Last Dance")
  act(tab, "amber", ["Step both ways", "Promise her the last dance", "Go to the Balcony"])
  act(tab, "amber", ["Look through the telescope", "Go to the Salon", "Go to the Gallery"])
  act(tab, "amber", ["Go to the Ballroom"])
  act(tab, "rose", ["Promise her the last dance", "Go to the Clock Room", "Read the log"])
  act(tab, "rose", ["Go to the Map Room", "Beg off the dance", "Go to the Cloakroom"])
  act(tab, "rose", ["Go to the Ballroom", "Rejoin Amber"])
  expect tab.texts(css(".offer small"))
    == ["Only for one who promised the last dance to the Captain."]
  act(tab, "amber", ["Go to the Cloakroom", "Go to the Gate Hall", "Leave the palace"])
  expect tab.texts(css(".memories b")) == ["The red dress.", "The midnight coach."]
  expect tab.has_text(css(".moral"), "still keeping 1 memory to itself")
  expect tab.texts(css(".honors .won")) == ["Out whole, on 19 wax"]
}

test "two tabs play the same night, and one's turn clears the other's refusal" {
  set_time_limit(2m)
  (tab, other) = (open_page(), open_page())
  meet_with_two_keys(tab)
  act(other, "rose", ["Rejoin Amber"])
  expect other.count(role(:alert)) == 1
  tab.click("Relight")
  tab.click("Start again")
  expect other.count(role(:alert)) == 0 and wax(other) == "20 of 20 wax"
}

test "a tab that slept through a night's ending doesn't put the night back as it was" {
  tab = open_page()
  tab.click("Step both ways")
  store_text(tab, every_night_won, is_heard: false)
  act(tab, "amber", ["Borrow the brass key"])
  pick_night(tab, "The Two Keys")
  expect wax(tab) == "7 of 20 wax"
}

test "whatever is pressed in a tab that slept, it keeps the newer save and catches up with it" {
  tab = open_page()
  act(tab, "amber", ["Step both ways", "Borrow the brass key"])
  store_text(tab, every_night_won, is_heard: false)
  presses: List<Text> = each(["Wind the music box"], ["Turn back"], ["Relight", "Start again"])
  for label in presses { tab.click(label) }
  expect saved_in(tab) == json.decode<Save>(every_night_won)
  expect wax(tab) == "9 of 42 wax"
}

type Meanwhile =
  | a_turn_back
  | another_night
  | the_same_night
  | another_dead_end
  | a_dead_end_another_night
  | the_same_dead_end

test "a way back is about what's on the screen, whatever happens meanwhile" {
  set_time_limit(2m)
  meanwhile = each(Meanwhile.all)
  tab = open_page()

  // Here Amber gives back her key in time, and only her last three steps are hopeless.
  later = paced_until_wax_is(6)
    + turns_of([(0, :walk(:cloakroom)), (0, :perform(3)), (0, :walk(:hall))])
    + turns_of([(0, :walk(:pantry)), (0, :walk(:hall)), (0, :walk(:pantry))])

  // It happens once before the first answer has come, and once after.
  for is_answered in [false, true] {
    go_to(tab, 0, [])
    go_to(tab, 0, paced_until_dark)
    if is_answered { wait(1s) }
    expect ways_back(tab).is_empty() != is_answered
    right: List<Text> = match meanwhile {
      :a_turn_back => {
        tab.press("z")
        []
      }
      :another_night => {
        pick_night(tab, "The Last Dance")
        []
      }
      :the_same_night => {
        pick_night(tab, "The Two Keys")
        ["Turn back 6 actions"]
      }
      :another_dead_end => {
        go_to(tab, 0, later)
        ["Turn back 3 actions"]
      }
      :a_dead_end_another_night => {
        go_to(tab, 2, in_the_cistern)
        ["Turn back 5 actions"]
      }
      :the_same_dead_end => {
        tab.press("z")
        go_to(tab, 0, paced_until_dark)
        ["Turn back 6 actions"]
      }
    }

    always(() => ways_back(tab).all(label => right.has(label)), () => wait(1s))
    expect ways_back(tab) == right
  }
}

test "an answer that was asked for is dropped when another tab moves on" {
  tab = open_page()
  go_to(tab, 2, at_the_jetty)
  tab.press("a")
  is_answered = each(false, true)
  if is_answered { wait(1s) }
  expect ways_back(tab).is_empty() != is_answered
  go_to(tab, 2, paid_the_sibyl)
  always(() => ways_back(tab).is_empty(), () => wait(1s))
  tab.press("a")
  expect becomes_true(1s, () => ways_back(tab) == ["Turn back 2 actions"])
}

test "a way back that's taken in a tab that slept erases nothing that was played since" {
  tab = open_page()
  go_to(tab, 0, paced_until_dark)
  expect becomes_true(2s, () => ways_back(tab) == ["Turn back 6 actions"])
  store_text(tab, every_night_won, is_heard: false)
  tab.click("Turn back 6 actions")
  expect saved_in(tab) == json.decode<Save>(every_night_won)
  expect wax(tab) == "9 of 42 wax" and ways_back(tab).is_empty()
}

test "the page finds an old save, and shows the night that it was left on" {
  tab = open_page(saved: every_night_won)
  expect tab.texts(css("#tonight")) == ["Night 5: Ilse"] and wax(tab) == "9 of 42 wax"
  expect tab.count(css(".honors .won")) == 3
  tab.click(css("#tonight"))
  expect tab.count(css(".flame.won")) == 15
}

test "a damaged save is played as far as it makes sense" {
  turns = `[{"who":0,"move":"step_both_ways"},{"who":7,"move":"leave"}]`
  tab = open_page(saved: `{"night_number":-4,"nights":[[0,{"turns":` + turns + `}]]}`)
  act(tab, "rose", ["Go to the Pantry"])
  expect wax(tab) == "17 of 20 wax"
  store_text(tab, "not a save")
  tab.reload()
  expect wax(tab) == "20 of 20 wax"
}

test "a room that the page doesn't know, in one night, costs no flame and no other night" {
  tab = open_page(saved: every_night_won.replace("jetty", "boathouse"))
  pick_night(tab, "The Two Keys")
  tab.reload()
  expect wax(tab) == "7 of 20 wax"
  tab.click(css("#tonight"))
  expect tab.count(css(".flame.won")) == 15
}

test "the game can be played when nothing can be saved" {
  tab = open_page()
  tab.set_storage_full(true)
  act(tab, "amber", ["Step both ways", "Borrow the brass key"])
  expect wax(tab) == "17 of 20 wax"
}
