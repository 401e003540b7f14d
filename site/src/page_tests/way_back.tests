// The offer to turn back from a night that's lost, in the notice and at the ending.
import json
import random
import test_tabs { becomes_true, css, wait }
import ../helpers/plays {
  go_into_the_cistern, go_to_the_jetty, make_up, meet_with_two_keys, pace_until_dark,
  return_the_silver_key,
}
import ../helpers/random_play { play_out }
import ../helpers/readings { headings, notice, shows_the_goal, wax, ways_back }
import ../helpers/saves { every_night_won, go_to, saved_in, store_text }
import ../helpers/steps { act, ask, check_the_way_back, pick_night }
import ../helpers/tabs { Offline, open_page }
import ../helpers/turns { best_way, in_the_cistern, paced_until_dark, paced_until_wax_is, turns_of }
import ../nights/nights { chapters }
import ../save { Save }
import ../search/searcher { Searcher }
import ../story/chronicle { tell }

with test_tabs

const no_way_out = "The flame gutters. There is no way out from here."

test "when the night is lost, the flame offers to turn back to the last hopeful moment" {
  tab = open_page()
  meet_with_two_keys(tab)

  // It takes 5 wax to finish from the hall, and 6 from the pantry.
  act(tab, "rose", [
    "Go to the Pantry",
    "Go to the Gate Hall",
    "Go to the Pantry",
    "Go to the Gate Hall",
  ])
  act(tab, "rose", ["Go to the Pantry", "Go to the Gate Hall", "Go to the Pantry"])
  ask(tab)
  tab.click("Turn back 3 actions")
  expect wax(tab) == "6 of 20 wax"
  expect headings(tab) == ["Amber in the Gate Hall", "Rose in the Gate Hall"]
}

test "when nobody can act, the flame offers a way back unasked, and again after a reload" {
  tab = open_page()
  pick_night(tab, "One Coin, Spent Twice")
  goal = notice(tab)
  expect goal.starts_with("Leave by the gate")
  go_to_the_jetty(tab)
  wait(2s)
  expect notice(tab) == goal
  go_into_the_cistern(tab)
  expect becomes_true(2s, () => notice(tab) == "{no_way_out} Turn back 5 actions")
  tab.reload()
  expect becomes_true(2s, () => notice(tab) == "{no_way_out} Turn back 5 actions")
  tab.click("Turn back 5 actions")
  expect headings(tab) == ["You in the Guest Room"] and wax(tab) == "30 of 30 wax"
  expect notice(tab) == goal
}

test "asking at a dead end gives the same way back, which is there at once on coming back to it" {
  tab = open_page()
  pick_night(tab, "One Coin, Spent Twice")
  go_to_the_jetty(tab)
  go_into_the_cistern(tab)
  way_back = "{no_way_out} Turn back 5 actions"
  expect becomes_true(2s, () => notice(tab) == way_back)
  tab.press("a")
  expect notice(tab) == "The flame wavers, thinking…"
  expect becomes_true(2s, () => notice(tab) == way_back)
  tab.press("z")
  expect shows_the_goal(tab)

  // An answer about another position doesn't make the flame forget this one.
  if each(false, true) { ask(tab) }
  wait(1s)
  go_into_the_cistern(tab)
  expect notice(tab) == way_back and wax(tab) == "25 of 30 wax"
}

test "wherever a night stops dead there's a way back, and one action sooner the flame is quiet" {
  set_time_limit(2m)
  tab = open_page()
  var dice = random.new(7), dead_ends = 0
  for number, chapter in chapters {
    for _ in 0..60 {
      turns = play_out(chapter.palace, [], edit dice)
      if tell(chapter, turns).night.is_over() { continue }
      dead_ends += 1
      go_to(tab, number, turns[..turns.size - 1])
      wait(1s)
      expect shows_the_goal(tab)
      go_to(tab, number, turns)
      check_the_way_back(tab, number, turns)
    }
  }

  expect dead_ends >= 5
}

test "when the candle goes out, the ending says how far to turn back, after a reload too" {
  tab = open_page()
  meet_with_two_keys(tab)
  pace_until_dark(tab)
  expect becomes_true(2s, () => ways_back(tab) == ["Turn back 6 actions"])
  expect tab.texts(css(".ending button")) == ["Light a new candle", "Turn back 6 actions"]
  tab.reload()
  expect becomes_true(2s, () => ways_back(tab) == ["Turn back 6 actions"])
  tab.click("Turn back 6 actions")
  expect wax(tab) == "6 of 20 wax"
  expect headings(tab) == ["Amber in the Gate Hall", "Rose in the Gate Hall"]
}

test "a night that's lost by one step can be won on the last wax, and then has no way back" {
  tab = open_page()
  meet_with_two_keys(tab)
  make_up(tab)
  return_the_silver_key(tab)
  expect wax(tab) == "1 of 20 wax"
  tab.click("Go to the Pantry")
  expect becomes_true(2s, () => ways_back(tab) == ["Turn back 1 action"])
  tab.click("Turn back 1 action")
  wait(1s)
  tab.click("Leave the palace")
  wait(2s)
  expect wax(tab) == "0 of 20 wax" and tab.count(css(".honors .won")) == 2
  expect tab.texts(css(".ending button")) == ["The next night", "Play this night again"]
}

// A step lets frames pass, but a hidden tab has none.
test "without a worker, the search waits until the ending is painted" with Searcher = Offline {} {
  tab = open_page()
  tab.hide()
  go_to(tab, 0, paced_until_dark)
  wait(2s)
  expect tab.is_visible("The candle goes out") and ways_back(tab).is_empty()
  tab.show()
  expect becomes_true(2s, () => ways_back(tab) == ["Turn back 6 actions"])
}

// This strays from the best way at its start, and at two later points.
test "however the candle is burned out in any night, the ending has the way back" {
  set_time_limit(2m)
  number = each(0..chapters.size)
  chapter = chapters[number]
  way = best_way(chapter)
  tab = open_page()
  var dice = random.new(7)
  for strays_at in [0, way.size / 2, way.size - 3] {
    var turns = way
    while tell(chapter, turns).night.has_left or tell(chapter, turns).night.wax > 0 {
      turns = play_out(chapter.palace, way[..strays_at], edit dice)
    }

    go_to(tab, number, turns)
    check_the_way_back(tab, number, turns)
  }
}

type Meanwhile =
  | a_turn_back
  | another_night
  | the_same_night
  | another_dead_end
  | a_dead_end_another_night
  | the_same_dead_end

test "a way back is about what's on the screen, whatever happens meanwhile" {
  set_time_limit(2m)
  meanwhile = each(Meanwhile.all)
  tab = open_page()

  // Here Amber gives back her key in time, and only her last three steps are hopeless.
  later = paced_until_wax_is(6)
    + turns_of([(0, :walk(:cloakroom)), (0, :perform(3)), (0, :walk(:hall))])
    + turns_of([(0, :walk(:pantry)), (0, :walk(:hall)), (0, :walk(:pantry))])

  // It happens once before the first answer has come, and once after.
  for is_answered in [false, true] {
    go_to(tab, 0, [])
    go_to(tab, 0, paced_until_dark)
    if is_answered { wait(1s) }
    expect ways_back(tab).is_empty() != is_answered
    right: List<Text> = match meanwhile {
      :a_turn_back => {
        tab.press("z")
        []
      }
      :another_night => {
        pick_night(tab, "The Last Dance")
        []
      }
      :the_same_night => {
        pick_night(tab, "The Two Keys")
        ["Turn back 6 actions"]
      }
      :another_dead_end => {
        go_to(tab, 0, later)
        ["Turn back 3 actions"]
      }
      :a_dead_end_another_night => {
        go_to(tab, 2, in_the_cistern)
        ["Turn back 5 actions"]
      }
      :the_same_dead_end => {
        tab.press("z")
        go_to(tab, 0, paced_until_dark)
        ["Turn back 6 actions"]
      }
    }

    always(() => ways_back(tab).all(label => right.has(label)), () => wait(1s))
    expect ways_back(tab) == right
  }
}

test "a way back that's taken in a tab that slept erases nothing that was played since" {
  tab = open_page()
  go_to(tab, 0, paced_until_dark)
  expect becomes_true(2s, () => ways_back(tab) == ["Turn back 6 actions"])
  store_text(tab, every_night_won, is_heard: false)
  tab.click("Turn back 6 actions")
  expect saved_in(tab) == json.decode<Save>(every_night_won)
  expect wax(tab) == "9 of 42 wax" and ways_back(tab).is_empty()
}
