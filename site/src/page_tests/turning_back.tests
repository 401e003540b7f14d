// The Turn back tool and its key: how many actions a press erases, and that it says so.
import random
import test_tabs { BrowserTab, becomes_true, css, wait }
import ../dreams/year { dream }
import ../helpers/canvas { click_room, first_palace, point_at_room, tip }
import ../helpers/plays { Situation, make_up, meet_with_two_keys, open_at }
import ../helpers/random_play { wander }
import ../helpers/readings { headings, pockets, top_bar, wax, ways_back }
import ../helpers/saves { go_to, saved_in, saved_turns, store }
import ../helpers/steps { act, check_the_way_back, hold, pick_dream, pick_night, turn_back_tool }
import ../helpers/tabs { open_page }
import ../helpers/turns { both_keys_used, divided, paced_until_wax_is }
import ../numbers { chapter_at, number_of }
import ../save { Progress }
import ../story/chronicle { tell }
import ../story/clicks { click_on }
import ../views/tools { commands }

with test_tabs

test "turning back undoes a reunion, and relighting undoes the whole night" {
  tab = open_page()
  expect tab.is_disabled("Turn back") and tab.is_disabled("Relight")
  meet_with_two_keys(tab)
  make_up(tab)
  tab.click("Turn back")
  expect pockets(tab, "amber") == ["The lullaby"] and wax(tab) == "7 of 20 wax"
  tab.click("Relight")
  tab.click("Start again")
  expect headings(tab) == ["You in the Guest Room"] and wax(tab) == "20 of 20 wax"
}

test "one press of Z takes back one action, however long it's held" {
  tab = open_page()
  meet_with_two_keys(tab)
  hold(tab, "z", repeats: 12)
  expect wax(tab) == "11 of 20 wax" and headings(tab)[1] == "Rose in the Pantry"
  tab.press("z")
  expect wax(tab) == "12 of 20 wax" and headings(tab)[1] == "Rose in the Library"
}

// On the first night, Amber walks two doors to the gate, which leaves 16 wax.
fn walk_to_the_gate(tab: BrowserTab) {
  tab.click("Step both ways")
  click_room(tab, first_palace, :hall)
  expect wax(tab) == "16 of 20 wax"
}

// The wax that's left after each of these presses of Z.
fn turning_back(tab: BrowserTab, presses: Int) -> List<Int> {
  List.filled_by(presses, _ => {
    tab.press("z")
    wax(tab).cut(' ').0.to_int() else panic("the wax isn't a number")
  })
}

test "one press of Turn back or Z undoes a walk, and no more, however long it's held" {
  set_time_limit(2m)
  tab = open_page(is_still: true)
  walk_to_the_gate(tab)
  tab.click("Turn back 2 actions")
  expect headings(tab)[0] == "Amber in the Nursery" and wax(tab) == "18 of 20 wax"
  act(tab, "amber", ["Go to the Cloakroom", "Go to the Gate Hall", "Go to the Pantry"])
  click_room(tab, first_palace, :nursery)
  expect wax(tab) == "12 of 20 wax"
  hold(tab, "z", repeats: 12)
  expect headings(tab)[0] == "Amber in the Pantry" and wax(tab) == "15 of 20 wax"
  expect turning_back(tab, 1) == [16]
}

test "ten doors round three sides of a dream are one click, and one press to undo" {
  set_time_limit(2m)
  (tab, palace) = (open_page(is_still: true), dream(274).palace)
  pick_dream(tab, "274")
  act(tab, "amber", ["Step left", "Go to the Music Room"])
  point_at_room(tab, palace, :ballroom)
  expect tip(tab) == "Go to the Ballroom (10 wax)"
  click_room(tab, palace, :ballroom)
  expect headings(tab) == ["You in the Ballroom"] and saved_turns(tab).size == 12
  tab.press("z")
  expect headings(tab) == ["You in the Music Room"] and saved_turns(tab).size == 2
}

test "after another action or another walk, turning back goes door by door" {
  set_time_limit(2m)
  tab = open_page(is_still: true)
  walk_to_the_gate(tab)
  act(tab, "rose", ["Borrow the silver key"])
  expect turning_back(tab, 3) == [16, 17, 18]
  click_room(tab, first_palace, :hall)
  click_room(tab, first_palace, :nursery)
  expect turning_back(tab, 3) == [16, 17, 18]
}

test "the same doors, taken again by hand after a walk was undone, go back one at a time" {
  set_time_limit(2m)
  tab = open_page(is_still: true)
  walk_to_the_gate(tab)
  expect turning_back(tab, 1) == [18]
  act(tab, "amber", ["Go to the Cloakroom", "Go to the Gate Hall"])
  expect turning_back(tab, 2) == [17, 18]
}

test "a hint, a refused reunion and a click that moves nobody leave a walk to be undone whole" {
  set_time_limit(2m)
  tab = open_page(is_still: true)
  act(tab, "amber", ["Step both ways", "Borrow the brass key"])
  act(tab, "rose", ["Borrow the silver key"])
  for _ in 0..2 { click_room(tab, first_palace, :hall) }
  act(tab, "amber", ["Rejoin Rose"])
  expect tab.count(css(".refusal")) == 1 and wax(tab) == "12 of 20 wax"
  tab.press("a")
  click_room(tab, first_palace, :guest_room)
  expect turning_back(tab, 1) == [14]
}

test "a walk isn't undone whole in another night, or on coming back from one" {
  set_time_limit(2m)
  tab = open_page(is_still: true)
  pick_night(tab, "The Last Dance")
  act(tab, "amber", ["Step left", "Go to the Gallery"])
  pick_night(tab, "The Two Keys")
  walk_to_the_gate(tab)
  is_played = each(false, true)
  pick_night(tab, "The Last Dance")
  if is_played { expect turning_back(tab, 1) == [27] }
  pick_night(tab, "The Two Keys")
  expect turning_back(tab, 1) == [17]
}

test "choosing the night that's already open leaves a walk to be undone door by door" {
  set_time_limit(2m)
  tab = open_page(is_still: true)
  walk_to_the_gate(tab)
  expect tab.texts(turn_back_tool()) == ["Turn back 2 actions"]
  pick_night(tab, "The Two Keys")
  expect tab.texts(turn_back_tool()) == ["Turn back"]
  expect turning_back(tab, 1) == [17] and headings(tab)[0] == "Amber in the Cloakroom"
}

test "another tab sees all of a walk, and once it has acted, turning back goes door by door" {
  set_time_limit(2m)
  (tab, other) = (open_page(is_still: true), open_page(is_still: true))
  walk_to_the_gate(tab)
  expect headings(other)[0] == "Amber in the Gate Hall"
  act(other, "rose", ["Borrow the silver key"])
  other.click("Turn back")
  expect turning_back(tab, 1) == [17]
}

test "a tab that slept takes no part of a walk, and then turns back only one of the other's turns" {
  set_time_limit(2m)
  tab = open_page(is_still: true)
  tab.click("Step both ways")
  go_to(tab, 0, both_keys_used, is_heard: false)
  click_room(tab, first_palace, :hall)
  expect saved_turns(tab) == both_keys_used and wax(tab) == "14 of 20 wax"
  expect turning_back(tab, 1) == [15]
}

test "a tab that missed another night's opening saves its walk, and doesn't count it in that night" {
  set_time_limit(2m)
  tab = open_page(is_still: true)
  tab.click("Step both ways")
  var newer = saved_in(tab)
  newer.night_number = 1
  newer.nights[1] = Progress { turns: divided }
  store(tab, newer, is_heard: false)
  click_room(tab, first_palace, :hall)
  expect top_bar(tab) == "Night 2: The Last Dance" and wax(tab) == "26 of 28 wax"
  expect tab.texts(turn_back_tool()) == ["Turn back"]
  pick_night(tab, "The Two Keys")
  expect headings(tab)[0] == "Amber in the Gate Hall" and wax(tab) == "16 of 20 wax"
}

test "when a walk burns the last wax, Z undoes it, and the ending's offer takes back what it says" {
  set_time_limit(2m)
  tab = open_page(is_still: true)
  go_to(tab, 0, paced_until_wax_is(2))
  click_room(tab, first_palace, :nursery)
  expect tab.is_visible("The candle goes out")
  expect turning_back(tab, 1) == [2]
  click_room(tab, first_palace, :nursery)
  check_the_way_back(tab, 0, saved_turns(tab))
}

test "Turn back says how many actions it would erase, until a press or a reload" {
  set_time_limit(2m)
  (tab, palace, tool) = (open_page(is_still: true), dream(274).palace, turn_back_tool())
  pick_dream(tab, "274")
  act(tab, "amber", ["Step left", "Go to the Music Room"])
  expect wax(tab).starts_with("31 of") and tab.texts(tool) == ["Turn back"]
  click_room(tab, palace, :ballroom)
  expect wax(tab).starts_with("21 of") and tab.texts(tool) == ["Turn back 10 actions"]
  tab.click("Ask the flame")
  expect becomes_true(5s, () => ways_back(tab) == ["Turn back 12 actions"])
  expect tab.texts(tool) == ["Turn back 10 actions"]
  expect turning_back(tab, 1) == [31] and tab.texts(tool) == ["Turn back"]
  click_room(tab, palace, :ballroom)
  tab.reload()
  expect tab.texts(tool) == ["Turn back"]
  tab.click(tool)
  expect wax(tab).starts_with("22 of")
}

test "when a walk puts the candle out, Turn back and the ending each have their own number" {
  set_time_limit(2m)
  tab = open_page(is_still: true)
  tab.click("Step left")
  for _ in 0..8 {
    act(tab, "amber", ["Go to the Cloakroom", "Go to the Nursery"])
  }

  click_room(tab, first_palace, :pantry)
  expect becomes_true(5s, () => ways_back(tab) == ["Turn back 20 actions"])
  expect tab.texts(turn_back_tool()) == ["Turn back 3 actions"]
  expect turning_back(tab, 1) == [3] and headings(tab) == ["You in the Nursery"]
}

// How many of the night's actions `press` erases. They're then put back.
fn erased_by(tab: BrowserTab, press: fn()) -> Int {
  before = saved_in(tab)
  press()
  after = saved_in(tab)
  if tab.count(css("dialog")) > 0 { tab.press("escape") }
  store(tab, before)
  wait(600ms)  // Any sooner, and the next press could be dropped as half of a double click.
  number = before.night_number
  before.progress(number).turns.size - after.progress(number).turns.size
}

// The offers are left out, since each of those adds an action.
test "no click or held key erases more than one action, unless its button says how many" {
  set_time_limit(2m)
  tab = open_at(each(Situation.all))
  for command in commands { expect erased_by(tab, () => hold(tab, command.keys)) <= 1 }
  for label in tab.texts(css("button:enabled:not(.offer)")) {
    button = css("button", text: label)
    said = label.strip_prefix("Turn back ").map(rest => rest.cut(' ').0.to_int()) else none
    clicked = erased_by(tab, () => tab.click(button))
    expect if said is some(count) { clicked == count } else { clicked <= 1 }
    for key in ["enter", "space"] {
      tab.focus(button)
      expect erased_by(tab, () => hold(tab, key)) == clicked
    }
  }
}

// The number in a button's name, as a screen reader hears it.
fn number_on(tab: BrowserTab, button: Str) -> Int? {
  tab.name_of(button).words().list().filter_map(word => word.to_int()).first()
}

// This clicks a room that someone would walk to from afar, if there is one.
fn walk_far(tab: BrowserTab, number: Int, edit dice: random.Rng) {
  chapter = chapter_at(number)
  told = tell(chapter, saved_turns(tab))
  far = chapter.palace.places.filter(it => click_on(chapter.palace, told, it.room) is some(:far(_)))
  if not far.is_empty() {
    click_room(tab, chapter.palace, far[dice.below(far.size)].room)
  }
}

type Step = walk | ask | reload | press_z | click_the_tool | enter_on_the_tool

test "all through a night that's played at random, a press erases just what its button says" {
  set_time_limit(2m)
  (number, width) = each((1, 1280), (3, 1024), (number_of(274), 1280))
  (tab, tool) = (open_page(is_still: true), turn_back_tool())
  tab.set_frame_rate(1)
  tab.resize(width, 800)
  var dice = random.new(number), most_erased = 0
  for _ in 0..10 {
    go_to(tab, number, wander(chapter_at(number).palace, edit dice))
    walk_far(tab, number, edit dice)
    for _ in 0..3 {
      if tab.is_disabled(tool) { break }
      (before, said) = (saved_turns(tab), number_on(tab, tool) else 1)
      step = Step.all[dice.below(Step.all.size)]
      wait(600ms)
      match step {
        :walk => walk_far(tab, number, edit dice)
        :ask => tab.press("a")
        :reload => tab.reload()
        :press_z => hold(tab, "z")
        :click_the_tool => tab.click(tool)
        :enter_on_the_tool => tab.press_in(tool, "enter")
      }

      erased = max(before.size - saved_turns(tab).size, 0)
      expect erased
        == if step is :press_z | :click_the_tool | :enter_on_the_tool { said } else { 0 }
      most_erased = max(most_erased, erased)
    }
  }

  expect most_erased > 1
}
