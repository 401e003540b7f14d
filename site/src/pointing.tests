// A room's tip and light, when the palace changes under a pointer that rests.
import test_tabs { BrowserTab, css, wait }
import ./helpers { make_up, meet_with_two_keys, pick_night }
import ./nights/nights { chapters }
import ./views/stage { amber, open_still }
import ./walking { outline_of, tip_of }

with test_tabs

fn tip_now(tab: BrowserTab) -> Text? {
  wait(1s)
  tab.attribute(css("div:has(> #palace)"), "title")
}

test "a tip doesn't stay with a room that has scrolled away from the pointer" {
  set_time_limit(2m)
  (tab, palace) = (open_still(), chapters[3].palace)
  tab.resize(560, 500)
  pick_night(tab, "Cold Iron")
  tab.click("Step both ways")
  tab.scroll_by(css("#palace"), 0.0, -1000.0)
  expect tip_of(tab, palace, :gallery) == "Go to the Gallery"
  expect outline_of(tab, palace, :gallery) == amber
  top = tab.bounding_box(css("#palace")).y
  tab.scroll_by(css("#palace"), 0.0, 60.0)
  expect tab.bounding_box(css("#palace")).y == top - 60.0
  expect tip_now(tab) is none | some("Go to the Cloakroom (2 wax)")
  expect outline_of(tab, palace, :gallery) != amber
}

test "nor with one that a narrower window has moved" {
  set_time_limit(2m)
  tab = open_still()
  pick_night(tab, "The Last Dance")
  tab.click("Step both ways")
  expect tip_of(tab, chapters[1].palace, :ballroom) == "Go to the Ballroom (2 wax)"
  tab.resize(1000, 800)
  expect tip_now(tab) is none | some("Go to the Cloakroom")
}

test "nor with a room of the night before" {
  set_time_limit(2m)
  tab = open_still()
  pick_night(tab, "The Last Dance")
  tab.click("Step both ways")
  pick_night(tab, "The Two Keys")
  meet_with_two_keys(tab)
  make_up(tab)
  tab.click("Leave the palace")
  expect tip_of(tab, chapters[0].palace, :hall) is none
  tab.press_in("The next night", "enter")
  expect tip_now(tab) is none | some("Go to the Ballroom (2 wax)")
}
