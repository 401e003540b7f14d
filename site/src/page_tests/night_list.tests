// The list of nights and dreams.
import test_tabs { BrowserTab, css, role }
import ../dreams/year { DreamNumber, dream }
import ../helpers/readings { headings, top_bar, wax }
import ../helpers/steps { pick_dream, pick_night }
import ../helpers/tabs { open_page }

with test_tabs

fn rows(tab: BrowserTab) -> List<Text> { tab.texts(css(".night > span:not(.flame)")) }

test "under the five nights, the list has the first dream, which opens with a whole candle" {
  tab = open_page()
  tab.click(css("#tonight"))
  expect rows(tab)
    == ["The Two Keys", "The Last Dance", "One Coin, Spent Twice", "Cold Iron", "Ilse", "Dream 1"]
  expect tab.is_visible("0 of 365 dreams won") and tab.count(css(".flame.won")) == 0
  tab.click("Dream 1, 0 of 3 flames")
  expect top_bar(tab) == "Dream 1" and wax(tab) == "23 of 23 wax"
  expect headings(tab) == ["You in the Guest Room"] and tab.count(role(:dialog)) == 0
}

test "any dream opens by its number, and has the prose that the tests of dreams read" {
  tab = open_page()
  for (number, mirrors) in [(1, 1), (2, 2), (3, 3), (4, 1), (365, 2)] {
    pick_dream(tab, "{number}")
    chapter = dream(DreamNumber(number))
    expect chapter.palace.places.count(place => place.mirror is not none) == mirrors
    expect top_bar(tab) == "Dream {number}"
    expect wax(tab) == "{chapter.least_wax + 8} of {chapter.least_wax + 8} wax"
    expect tab.texts(css(".prose p"))
      == [chapter.opening, "Guest Room. {chapter.palace.place(:guest_room)?.scene else ""}"]
  }
}

test "the list has a row for the dream last opened, even from a night and after a reload" {
  tab = open_page()
  pick_dream(tab, "17")
  pick_night(tab, "Cold Iron")
  tab.reload()
  pick_night(tab, "Dream 17")
  expect top_bar(tab) == "Dream 17"
}

test "anything but a dream's number is refused, and the field's keys use no tool" {
  tab = open_page()
  tab.click("Step both ways")
  tab.click(css("#tonight"))
  for typed in ["0", "366", "-1", "2.5", "a", ""] {
    tab.type("Dream number", typed)
    expect tab.count(role(:alert)) == 0
    tab.click("Go")
    expect tab.texts(role(:alert)) == ["Choose a dream from 1 to 365."]
  }

  for key in ["a", "z", "r"] { tab.press_in("Dream number", key) }
  expect tab.value("Dream number") == "azr" and tab.count(css("dialog")) == 1
  tab.click("Close")
  expect top_bar(tab) == "Night 1: The Two Keys" and wax(tab) == "18 of 20 wax"
  expect tab.count(css(".goal"), showing: "Leave by the gate") == 1

  tab.click(css("#tonight"))
  tab.type("Dream number", " 017 ")
  tab.press("enter")
  expect top_bar(tab) == "Dream 17" and tab.count(css("dialog")) == 0
}
