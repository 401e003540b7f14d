import random
import test_tabs { BrowserTab, becomes_true, css, role, wait }
import ../helpers/canvas { click_room }
import ../helpers/plays { go_into_the_cistern, go_to_the_jetty, make_up, meet_with_two_keys }
import ../helpers/random_play { wander }
import ../helpers/readings { headings, wax }
import ../helpers/saves { go_to, saved_in, saved_turns, store }
import ../helpers/steps { act, hold, pick_night, turn_back_tool }
import ../helpers/tabs { open_page }
import ../helpers/turns { met_with_two_keys, paced_until_dark }
import ../numbers { chapter_at, number_of }
import ../story/chronicle { tell }
import ../story/clicks { click_on }

with test_tabs

test "the night can be played from the keyboard" {
  tab = open_page()
  tab.press("z")
  tab.press("a")
  expect becomes_true(10s, () => tab.is_focused("Step both ways"))
  tab.press("enter")
  expect headings(tab).size == 2
  tab.press("z")
  expect wax(tab) == "20 of 20 wax"
}

test "one press of Z takes back one action, however long it's held" {
  tab = open_page()
  meet_with_two_keys(tab)
  hold(tab, "z", repeats: 12)
  expect wax(tab) == "11 of 20 wax" and headings(tab)[1] == "Rose in the Pantry"
  tab.press("z")
  expect wax(tab) == "12 of 20 wax" and headings(tab)[1] == "Rose in the Library"
}

type Position = under_way | shut_in | burned_out | won

fn open_at(position: Position) -> BrowserTab {
  tab = open_page()
  match position {
    :under_way => go_to(tab, 0, met_with_two_keys)
    :burned_out => go_to(tab, 0, paced_until_dark)
    :shut_in => {
      pick_night(tab, "One Coin, Spent Twice")
      go_to_the_jetty(tab)
      go_into_the_cistern(tab)
    }
    :won => {
      go_to(tab, 0, met_with_two_keys)
      make_up(tab)
      tab.click("Leave the palace")
    }
  }

  wait(1s)
  tab
}

// How many of the night's actions `press` erases. They're then put back.
fn erased_by(tab: BrowserTab, press: fn()) -> Int {
  before = saved_in(tab)
  press()
  after = saved_in(tab)
  if tab.count(css("dialog")) > 0 { tab.press("escape") }
  store(tab, before)
  wait(600ms)  // Any sooner, and the next press could be dropped as half of a double click.
  number = before.night_number
  before.progress(number).turns.size - after.progress(number).turns.size
}

// The offers are left out, since each of those adds an action.
test "no click or held key erases more than one action, unless its button says how many" {
  set_time_limit(2m)
  tab = open_at(each(Position.all))
  for command in commands { expect erased_by(tab, () => hold(tab, command.keys)) <= 1 }
  for label in tab.texts(css("button:enabled:not(.offer)")) {
    button = css("button", text: label)
    said = label.strip_prefix("Turn back ").map(rest => rest.cut(' ').0.to_int()) else none
    clicked = erased_by(tab, () => tab.click(button))
    expect if said is some(count) { clicked == count } else { clicked <= 1 }
    for key in ["enter", "space"] {
      tab.focus(button)
      expect erased_by(tab, () => hold(tab, key)) == clicked
    }
  }
}

// The number in a button's name, as a screen reader hears it.
fn number_on(tab: BrowserTab, button: Str) -> Int? {
  tab.name_of(button).words().list().filter_map(word => word.to_int()).first()
}

// This clicks a room that someone would walk to from afar, if there is one.
fn walk_far(tab: BrowserTab, number: Int, edit dice: random.Rng) {
  chapter = chapter_at(number)
  told = tell(chapter, saved_turns(tab))
  far = chapter.palace.places.filter(it => click_on(chapter.palace, told, it.room) is some(:far(_)))
  if not far.is_empty() {
    click_room(tab, chapter.palace, far[dice.below(far.size)].room)
  }
}

type Step = walk | ask | reload | press_z | click_the_tool | enter_on_the_tool

test "all through a night that's played at random, a press erases just what its button says" {
  set_time_limit(2m)
  (number, width) = each((1, 1280), (3, 1024), (number_of(274), 1280))
  (tab, tool) = (open_page(is_still: true), turn_back_tool())
  tab.set_frame_rate(1)
  tab.resize(width, 800)
  var dice = random.new(number), most_erased = 0
  for _ in 0..10 {
    go_to(tab, number, wander(chapter_at(number).palace, edit dice))
    walk_far(tab, number, edit dice)
    for _ in 0..3 {
      if tab.is_disabled(tool) { break }
      (before, said) = (saved_turns(tab), number_on(tab, tool) else 1)
      step = Step.all[dice.below(Step.all.size)]
      wait(600ms)
      match step {
        :walk => walk_far(tab, number, edit dice)
        :ask => tab.press("a")
        :reload => tab.reload()
        :press_z => hold(tab, "z")
        :click_the_tool => tab.click(tool)
        :enter_on_the_tool => tab.press_in(tool, "enter")
      }

      erased = max(before.size - saved_turns(tab).size, 0)
      expect erased
        == if step is :press_z | :click_the_tool | :enter_on_the_tool { said } else { 0 }
      most_erased = max(most_erased, erased)
    }
  }

  expect most_erased > 1
}

test "where the tools are only icons, the keyboard can find out which is which" {
  tab = open_page()
  tab.resize(1024, 768)
  tab.click("Step both ways")
  tab.focus(css("#tonight"))
  for command in commands {
    tab.press("tab")
    wait(1s)
    expect tab.count(role(:tooltip), showing: command.label) == 1
  }
}

test "a relight that's thought better of changes nothing" {
  tab = open_page()
  act(tab, "amber", ["Step both ways"])
  tab.press("r")
  expect tab.has_text(css("dialog"), "Start this night again?")
  tab.press("escape")
  expect wax(tab) == "18 of 20 wax"
}

test "a yes to relighting one night doesn't erase another" {
  set_time_limit(2m)
  (tab, other) = (open_page(), open_page())
  pick_night(tab, "The Last Dance")
  tab.click("Step right")
  pick_night(tab, "The Two Keys")
  tab.click("Step both ways")
  tab.click("Relight")
  pick_night(other, "The Last Dance")
  if tab.is_visible("Start again") { tab.click("Start again") }
  expect wax(other) == "27 of 28 wax"
}

type Meanwhile = nothing | another_night | a_turn | a_turn_back

test "the question about relighting lasts only while the night is as it was when it was asked" {
  set_time_limit(2m)
  meanwhile: Meanwhile = each(:nothing, :another_night, :a_turn, :a_turn_back)
  (tab, other) = (open_page(), open_page())
  act(tab, "amber", ["Step both ways", "Borrow the brass key"])
  tab.click("Relight")
  match meanwhile {
    :nothing => {}
    :another_night => pick_night(other, "The Last Dance")
    :a_turn => act(other, "rose", ["Go to the Pantry"])
    :a_turn_back => other.click("Turn back")
  }

  expect tab.is_visible("Start again") == (meanwhile == :nothing)
}

test "an ending's question also lasts only while the night is as it was" {
  set_time_limit(2m)
  (position, button) =
    each((Position.burned_out, "Light a new candle"), (Position.won, "Play this night again"))
  meanwhile: Meanwhile = each(:nothing, :another_night, :a_turn_back)
  (tab, other) = (open_at(position), open_page())
  tab.click(button)
  if meanwhile == :another_night { pick_night(other, "The Last Dance") }
  if meanwhile == :a_turn_back { other.click("Turn back") }
  wait(1s)
  expect tab.is_visible("Start again") == (meanwhile == :nothing)
}

test "keys do nothing to the night while the help is open" {
  tab = open_page()
  act(tab, "amber", ["Step both ways"])
  tab.click("How to play")
  tab.press("z")
  expect tab.has_text(role(:dialog), "You all burn one candle.")
  expect tab.has_text(role(:dialog), "In a dream, the palace rearranges itself")
  expect tab.has_text(role(:dialog), "Click on a room to walk there, however far it is")
  tab.click("Close")
  expect tab.count(role(:dialog)) == 0 and wax(tab) == "18 of 20 wax"
}

test "all of the help fits in a desktop's window, down to its Close button" {
  tab = open_page()
  tab.click("How to play")
  (help, close) = (tab.bounding_box(role(:dialog)), tab.bounding_box("Close"))
  expect close.y + close.height <= help.y + help.height <= 800.0
}

test "nothing that's pressed at random breaks the page" {
  set_time_limit(2m)
  open_page().run_random_steps(80)
}
