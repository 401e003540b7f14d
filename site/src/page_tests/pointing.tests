// A room's tip, light and hand, which have to be true of the next click.
import random
import test_tabs { BrowserTab, css, wait }
import ../helpers/canvas {
  amber, click_room, first_palace, has_hand, outline_of, point_at_room, rose, tip,
}
import ../helpers/plays { leave_rose_at_the_gate, make_up, meet_with_two_keys }
import ../helpers/random_play { wander }
import ../helpers/readings { headings, scenes, wax }
import ../helpers/saves { go_to, saved_turns }
import ../helpers/steps { pick_night }
import ../helpers/tabs { open_page }
import ../helpers/turns { divided }
import ../nights/nights { chapters }
import ../paint/plan { Plan }
import ../rules/night { Turn }
import ../rules/rooms { Room }

with test_tabs

test "a far room is lit and priced, and a click walks there by the ways that the self knows" {
  set_time_limit(2m)
  tab = open_page(is_still: true)
  tab.click("Step both ways")
  expect outline_of(tab, first_palace, :hall) != amber
  point_at_room(tab, first_palace, :hall)
  expect tip(tab) == "Go to the Gate Hall (2 wax)"
  expect outline_of(tab, first_palace, :hall) == amber and has_hand(tab)
  click_room(tab, first_palace, :hall)
  expect headings(tab) == ["Amber in the Gate Hall", "Rose in the Library"]
  expect scenes(tab, "amber") == ["Guest Room.", "Nursery.", "Cloakroom.", "Gate Hall."]
  expect wax(tab) == "16 of 20 wax"
  point_at_room(tab, first_palace, :hall)
  expect tip(tab) == "Go to the Gate Hall (2 wax)"
  expect outline_of(tab, first_palace, :hall) == rose

  for room in [Room.library, Room.guest_room] {
    point_at_room(tab, first_palace, room)
    expect tip(tab) is none
    click_room(tab, first_palace, room)
    expect wax(tab) == "16 of 20 wax"
  }

  click_room(tab, first_palace, :nursery)
  expect headings(tab)[0] == "Amber in the Nursery" and wax(tab) == "14 of 20 wax"
}

test "a room promises no walk while a click would only bring up a column that's partly off" {
  set_time_limit(2m)
  tab = open_page(is_still: true)
  tab.resize(560, 740)
  leave_rose_at_the_gate(tab)
  expect tab.bounding_box(css("#self-rose")).x < 320.0
  point_at_room(tab, first_palace, :hall)
  expect tip(tab) is none and outline_of(tab, first_palace, :hall) != amber
  click_room(tab, first_palace, :hall)
  expect wax(tab) == "15 of 20 wax" and outline_of(tab, first_palace, :hall) == amber
  expect has_hand(tab) and tip(tab) == "Go to the Gate Hall (2 wax)"
}

test "a tip and a hand follow the night under a resting pointer, and go when it leaves" {
  set_time_limit(2m)
  tab = open_page(is_still: true)
  tab.click("Step both ways")
  point_at_room(tab, first_palace, :hall)
  expect tip(tab) == "Go to the Gate Hall (2 wax)" and has_hand(tab)
  tab.press("z")
  expect tip(tab) is none and not has_hand(tab)
  wait(1s)
  tab.press_in("Step both ways", "enter")
  expect tip(tab) == "Go to the Gate Hall (2 wax)" and has_hand(tab)
  tab.hover(css("h1"))
  expect tip(tab) is none and not has_hand(tab)
}

test "a tip doesn't stay with a room that has scrolled away from the pointer" {
  set_time_limit(2m)
  (tab, palace) = (open_page(is_still: true), chapters[3].palace)
  tab.resize(560, 500)
  pick_night(tab, "Cold Iron")
  tab.click("Step both ways")
  tab.scroll_by(css("#palace"), 0.0, -1000.0)
  point_at_room(tab, palace, :gallery)
  expect tip(tab) == "Go to the Gallery"
  expect outline_of(tab, palace, :gallery) == amber
  top = tab.bounding_box(css("#palace")).y
  tab.scroll_by(css("#palace"), 0.0, 60.0)
  expect tab.bounding_box(css("#palace")).y == top - 60.0
  wait(1s)
  expect tip(tab) is none | some("Go to the Cloakroom (2 wax)")
  expect outline_of(tab, palace, :gallery) != amber
}

test "a tip doesn't stay with a room that a narrower window has moved from under the pointer" {
  set_time_limit(2m)
  tab = open_page(is_still: true)
  pick_night(tab, "The Last Dance")
  tab.click("Step both ways")
  point_at_room(tab, chapters[1].palace, :ballroom)
  expect tip(tab) == "Go to the Ballroom (2 wax)"
  tab.resize(1000, 800)
  wait(1s)
  expect tip(tab) is none | some("Go to the Cloakroom")
}

test "a tip doesn't stay with a room of the night before" {
  set_time_limit(2m)
  tab = open_page(is_still: true)
  pick_night(tab, "The Last Dance")
  tab.click("Step both ways")
  pick_night(tab, "The Two Keys")
  meet_with_two_keys(tab)
  make_up(tab)
  tab.click("Leave the palace")
  point_at_room(tab, chapters[0].palace, :hall)
  expect tip(tab) is none
  tab.press_in("The next night", "enter")
  wait(1s)
  expect tip(tab) is none | some("Go to the Ballroom (2 wax)")
}

// What the tip should have said of a click that took these turns.
fn tip_for(turns: [Turn]) -> Text {
  match turns.last()?.move {
    none => "There isn’t enough wax."
    some(:walk(room)) if turns.size == 1 => "Go to the {room.title}"
    some(:walk(room)) => "Go to the {room.title} ({turns.size} wax)"
    else => "Step both ways"
  }
}

// Clicks without moving the pointer, unless nothing is promised. It returns whether it clicked.
fn check_the_promise(tab: BrowserTab) -> Bool {
  wait(1s)
  (promised, is_invited, before) = (tip(tab), has_hand(tab), saved_turns(tab))
  if promised is none and not is_invited { return false }
  tab.pointer_down()
  tab.pointer_up()
  taken = saved_turns(tab)[before.size..].list()
  expect promised == tip_for(taken) and is_invited != taken.is_empty()
  true
}

type Meanwhile = nothing | a_scroll | a_resize | another_night | another_tabs_turns | a_turn_back

// The first three nights have no self but Amber and Rose.
test "whatever happens while the pointer rests, a tip, a hand or a light is true of the click" {
  set_time_limit(2m)
  meanwhile = each(Meanwhile.all)
  tab = open_page(is_still: true)
  tab.set_frame_rate(2)
  var dice = random.new(7), clicks = 0
  for round in 0..6 {
    var number = round % 3
    tab.resize(560, 500)
    turns = wander(chapters[number].palace, edit dice)
    go_to(tab, number, turns[..min(turns.size, 6)])
    tab.scroll_by(css("#palace"), 0.0, -1000.0)
    places = chapters[number].palace.places
    room = places[dice.below(places.size)].room
    point_at_room(tab, chapters[number].palace, room)
    match meanwhile {
      :nothing => {}
      :a_scroll => tab.scroll_by(css("#palace"), 0.0, F64(20 + dice.below(60)))
      :a_resize => tab.resize(600 + dice.below(600), 500)
      :another_night => {
        number = (number + 1) % 3
        go_to(tab, number, divided)
      }
      :another_tabs_turns => go_to(tab, number, turns)
      :a_turn_back => tab.press("z")
    }

    palace = chapters[number].palace
    if palace.place(room) is not none and [amber, rose].has(outline_of(tab, palace, room)) {
      wait(1s)
      said = tip(tab) else ""
      expect said.contains(room.title) or not (said.is_empty() or said.starts_with("Go to"))
    }

    if check_the_promise(tab) { clicks += 1 }
  }

  expect clicks > 0 or meanwhile != :nothing
}

// A browser says where the pointer has moved to more finely than where it has clicked.
test "the tip is true of a click within a pixel of a wall" {
  set_time_limit(2m)
  (tab, palace) = (open_page(is_still: true), chapters[0].palace)
  box = tab.bounding_box(css("#palace"))
  wall = Plan(palace, box.width, box.height).cell(1, 1)
  for quarters in -4..=4 {
    go_to(tab, 0, divided)
    tab.point_at(css("#palace"), wall.x + F64(quarters) / 4.0, wall.y + 50.0)
    expect check_the_promise(tab)
  }
}
