// Who goes where at a click on a room, near or far.
import test_tabs { becomes_true, css }
import ../dreams/year { dream }
import ../helpers/canvas {
  amber, click_at, click_room, color, first_palace, has_hand, outline_of, point_at_room, rose,
  tap_room, tip,
}
import ../helpers/plays { divide_in_four, leave_rose_at_the_gate }
import ../helpers/readings { headings, scenes, shows_the_goal, wax, ways_back }
import ../helpers/saves { go_to, saved_text, saved_turns }
import ../helpers/screen { has_slid_off }
import ../helpers/steps { act, pick_dream, pick_night, turn_back_tool }
import ../helpers/tabs { open_page }
import ../helpers/turns { divided }
import ../nights/nights { chapters }
import ../rules/night { Turn }

with test_tabs

// In a window of 1280 by 800, the first night's rooms are 287 by 130 pixels, starting at (210, 81).
test "a click on the mirror divides, and one on a room walks there if anyone can" {
  tab = open_page(is_still: true)
  click_at(tab, 640.0, 280.0)  // Nobody can walk to the hall yet.
  click_at(tab, 640.0, 150.0)
  click_at(tab, 50.0, 280.0)
  expect wax(tab) == "18 of 20 wax"
  click_at(tab, 353.0, 280.0)
  click_at(tab, 927.0, 280.0)
  expect headings(tab) == ["Amber in the Cloakroom", "Rose in the Pantry"]

  // Both could walk to the hall, and Rose acted last.
  tab.point_at(css("#palace"), 640.0, 280.0)
  expect color(tab, 560.0, 341.0) == rose
  click_at(tab, 640.0, 280.0)
  expect headings(tab) == ["Amber in the Cloakroom", "Rose in the Gate Hall"]
}

test "a double click on a room moves one self, and not two" {
  tab = open_page(is_still: true)
  act(tab, "amber", ["Step both ways", "Go to the Cloakroom"])
  act(tab, "rose", ["Go to the Pantry"])
  tab.point_at(css("#palace"), 640.0, 280.0)
  tab.double_click(css("#palace"))
  expect wax(tab) == "15 of 20 wax"
}

test "the self who acted last goes before a nearer one, and after a reload it's door by door" {
  set_time_limit(2m)
  tab = open_page(is_still: true)
  pick_night(tab, "The Last Dance")
  tab.click("Step both ways")
  click_room(tab, chapters[1].palace, :hall)
  expect scenes(tab, "amber")[2..] == ["Gallery.", "Ballroom.", "Cloakroom.", "Gate Hall."]
  expect wax(tab) == "22 of 28 wax"
  tab.reload()
  tab.click("Turn back")
  expect headings(tab)[0] == "Amber in the Cloakroom" and wax(tab) == "23 of 28 wax"
}

test "a locked room takes the self with the key, and a mirror still divides whoever is at it" {
  set_time_limit(2m)
  (tab, palace) = (open_page(is_still: true), chapters[3].palace)
  pick_night(tab, chapters[3].title)
  tab.click("Step both ways")
  click_room(tab, palace, :clock_room)
  expect wax(tab) == "38 of 40 wax"
  act(tab, "amber", ["Borrow the iron key"])
  act(tab, "rose", ["Go to the Dressing Room"])
  click_room(tab, palace, :clock_room)
  expect scenes(tab, "amber")[2..] == ["Gallery.", "Clock Room."] and wax(tab) == "34 of 40 wax"
  click_room(tab, palace, :dressing_room)
  expect saved_turns(tab).last() == Turn { who: 1, move: :step_both_ways }
  expect wax(tab) == "32 of 40 wax"
}

test "four selves come to a room one click at a time, the nearest and leftmost first" {
  set_time_limit(2m)
  tab = open_page(is_still: true)
  pick_night(tab, "Ilse")
  divide_in_four(tab)
  expect wax(tab) == "32 of 42 wax"
  var arrived = List<Text>()
  for (name, left) in [("Rose", 30), ("Jade", 28), ("Iris", 26), ("Amber", 22)] {
    click_room(tab, chapters[4].palace, :hall)
    arrived.push("{name} in the Gate Hall")
    expect headings(tab).filter(it => it.ends_with("Gate Hall")).sorted() == arrived.sorted()
    expect wax(tab) == "{left} of 42 wax"
  }

  click_room(tab, chapters[4].palace, :hall)
  expect wax(tab) == "22 of 42 wax" and headings(tab).size == 4
}

test "in a dream, the higher offer breaks a tie, and a self next door still goes first" {
  set_time_limit(2m)
  (tab, palace) = (open_page(is_still: true), dream(1).palace)
  pick_dream(tab, "1")
  tab.click("Step both ways")
  expect tab.texts(css("#self-amber .offer.brief span:not(.cost)")) == ["Map Room", "Salon"]
  click_room(tab, palace, :nursery)
  expect scenes(tab, "amber")[2..] == ["Map Room.", "Nursery."] and wax(tab).starts_with("19 of")
  tab.click("Relight")
  tab.click("Start again")
  tab.click("Step both ways")
  act(tab, "rose", ["Swear to keep silence"])
  click_room(tab, palace, :salon)
  expect headings(tab)[0] == "Amber in the Salon" and wax(tab).starts_with("19 of")
}

test "a walk that the wax won't cover isn't begun, and one on the last wax is finished" {
  set_time_limit(2m)
  tab = open_page(is_still: true)
  tab.click("Step left")
  for _ in 0..9 {
    act(tab, "amber", ["Go to the Cloakroom", "Go to the Nursery"])
  }

  before = saved_turns(tab)
  point_at_room(tab, first_palace, :hall)
  expect tip(tab) == "There isn’t enough wax."
  expect outline_of(tab, first_palace, :hall) == amber and not has_hand(tab)
  click_room(tab, first_palace, :hall)
  expect saved_turns(tab) == before and wax(tab) == "1 of 20 wax"
  tab.click("Turn back")
  tab.click("Turn back")
  expect headings(tab) == ["You in the Nursery"] and wax(tab) == "3 of 20 wax"
  click_room(tab, first_palace, :pantry)
  expect tab.name_of(css("#palace")) == "The palace, with you in the Pantry."
  expect tab.is_visible("The candle goes out")
  expect becomes_true(5s, () => ways_back(tab) == ["Turn back 20 actions"])
  tab.click("Turn back 20 actions")
  expect wax(tab) == "20 of 20 wax"
}

test "on a phone, a tap that's short of wax says nothing, and one next door burns the last of it" {
  set_time_limit(2m)
  tab = open_page(is_phone: true)
  tab.click("Step left")
  for _ in 0..9 {
    act(tab, "amber", ["Go to the Cloakroom", "Go to the Nursery"])
  }

  tap_room(tab, first_palace, :hall)
  expect headings(tab) == ["You in the Nursery"] and wax(tab) == "1 of 20 wax"
  expect shows_the_goal(tab)
  tap_room(tab, first_palace, :cloakroom)
  expect tab.is_visible("The candle goes out") and tab.name_of(turn_back_tool()) == "Turn back"
  expect becomes_true(5s, () => ways_back(tab) == ["Turn back 20 actions"])
}

test "a far click leaves the same save and the same page as taking its doors one by one" {
  set_time_limit(2m)
  tab = open_page(is_still: true)
  go_to(tab, 1, divided)
  for room in ["Gallery", "Ballroom", "Cloakroom", "Gate Hall"] {
    act(tab, "amber", ["Go to the {room}"])
  }

  // Only the tool differs, since it can take back all four.
  screen = tab.screen().replace("[Turn back]", "[Turn back 4 actions]")
  by_hand = (saved_text(tab), screen)
  go_to(tab, 1, divided)
  click_room(tab, chapters[1].palace, :hall)
  expect (saved_text(tab), tab.screen()) == by_hand
}

test "a double click on a far room sends one self, and not two" {
  set_time_limit(2m)
  tab = open_page(is_still: true)
  tab.click("Step both ways")
  point_at_room(tab, first_palace, :hall)
  expect tip(tab) is not none
  tab.double_click(css("#palace"))
  expect headings(tab) == ["Amber in the Gate Hall", "Rose in the Library"]
}

test "on a phone, the first tap on a self's far room brings up its column, and the second walks" {
  set_time_limit(2m)
  tab = open_page(is_phone: true)
  leave_rose_at_the_gate(tab)
  before = tab.bounding_box(css("#palace"))
  tap_room(tab, first_palace, :hall)
  expect not has_slid_off(tab, "rose") and wax(tab) == "15 of 20 wax"
  tap_room(tab, first_palace, :hall)
  expect headings(tab) == ["Amber in the Gate Hall", "Rose in the Gate Hall"]
  expect not has_slid_off(tab, "amber") and wax(tab) == "13 of 20 wax"
  expect tab.bounding_box(css("#palace")) == before
}

test "a self next door still walks in at the first tap, whoever is out of sight there" {
  set_time_limit(2m)
  tab = open_page(is_phone: true)
  leave_rose_at_the_gate(tab)
  act(tab, "amber", ["Go to the Cloakroom"])
  tap_room(tab, first_palace, :hall)
  expect headings(tab)[0] == "Amber in the Gate Hall" and wax(tab) == "13 of 20 wax"
}

test "one column on the screen is enough for a far room to be walked to" {
  set_time_limit(2m)
  (tab, palace) = (open_page(is_phone: true), chapters[4].palace)
  pick_night(tab, "Ilse")
  divide_in_four(tab)
  act(tab, "jade", ["Go to the Ballroom", "Go to the Gate Hall"])
  act(tab, "iris", ["Go to the Cistern", "Go to the Gate Hall"])
  expect not has_slid_off(tab, "iris") and has_slid_off(tab, "jade")
  tap_room(tab, palace, :hall)
  expect headings(tab)[2] == "Rose in the Gate Hall" and not has_slid_off(tab, "rose")
}
