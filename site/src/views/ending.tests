import random
import test_tabs { TestColor, becomes_true, css, wait }
import ../helpers/plays { make_up, meet_with_two_keys, pace_until_dark, return_the_silver_key }
import ../helpers/random_play { play_out }
import ../helpers/readings { headings, wax, ways_back }
import ../helpers/saves { go_to }
import ../helpers/steps { act, check_the_way_back }
import ../helpers/tabs { Offline, open_page }
import ../helpers/turns { best_way, paced_until_dark }
import ../search/searcher { Searcher }
import ../story/chronicle { tell }

with test_tabs

test "leaving shows the memories, and what's still to do" {
  tab = open_page()
  meet_with_two_keys(tab)
  make_up(tab)
  tab.click("Leave the palace")
  expect tab.is_focused(css("h2", text: "One person leaves, with 2 true memories"))
  expect tab.texts(css(".memories b")) == ["The lullaby.", "The diary."]
  expect tab.texts(css(".honors li"))
    == ["Out whole, on 15 wax", "Every memory", "Every memory, on only 13 wax (not yet)"]

  // The braid is 448 wide, so the third wax ends at x = 76, and the fifteenth at x = 330.
  expect tab.color_at(css("#braid"), 76.0, 44.0) == TestColor { r: 255, g: 194, b: 102, a: 255 }
  expect tab.color_at(css("#braid"), 330.0, 60.0).a == 255
  expect tab.color_at(css("#braid"), 345.0, 60.0).a == 0
  tab.click("Play this night again")
  tab.click("Start again")
  expect wax(tab) == "20 of 20 wax"
}

test "giving the key back on the way down wastes nothing" {
  tab = open_page()
  act(tab, "amber", ["Step both ways", "Borrow the brass key", "Wind the music box"])
  act(tab, "amber", ["Go to the Cloakroom", "Give back the brass key", "Go to the Gate Hall"])
  act(tab, "rose", ["Borrow the silver key", "Unlock the diary", "Go to the Pantry"])
  act(tab, "rose", ["Go to the Gate Hall", "Rejoin Amber"])
  tab.click("Leave the palace")
  expect tab.texts(css(".honors .won"))
    == ["Out whole, on 13 wax", "Every memory", "Every memory, on only 13 wax"]
}

test "when the wax is gone nobody can act, but the last turn can be taken back" {
  tab = open_page()
  meet_with_two_keys(tab)
  for _ in 0..5 {
    act(tab, "rose", ["Go to the Pantry", "Go to the Gate Hall"])
  }

  expect wax(tab) == "0 of 20 wax" and tab.count(css(".offer")) == 0
  expect tab.has_text(css(".ending"), "There are 2 of you in the dark")
  tab.click("Turn back")
  expect headings(tab) == ["Amber in the Gate Hall", "Rose in the Pantry"]
  act(tab, "rose", ["Go to the Library"])
  tab.click("Light a new candle")
  tab.click("Start again")
  expect wax(tab) == "20 of 20 wax"
}

test "when the candle goes out, the ending says how far to turn back, after a reload too" {
  tab = open_page()
  meet_with_two_keys(tab)
  pace_until_dark(tab)
  expect becomes_true(2s, () => ways_back(tab) == ["Turn back 6 actions"])
  expect tab.texts(css(".ending button")) == ["Light a new candle", "Turn back 6 actions"]
  tab.reload()
  expect becomes_true(2s, () => ways_back(tab) == ["Turn back 6 actions"])
  tab.click("Turn back 6 actions")
  expect wax(tab) == "6 of 20 wax"
  expect headings(tab) == ["Amber in the Gate Hall", "Rose in the Gate Hall"]
}

test "a night that's lost by one step can be won on the last wax, and then has no way back" {
  tab = open_page()
  meet_with_two_keys(tab)
  make_up(tab)
  return_the_silver_key(tab)
  expect wax(tab) == "1 of 20 wax"
  tab.click("Go to the Pantry")
  expect becomes_true(2s, () => ways_back(tab) == ["Turn back 1 action"])
  tab.click("Turn back 1 action")
  wait(1s)
  tab.click("Leave the palace")
  wait(2s)
  expect wax(tab) == "0 of 20 wax" and tab.count(css(".honors .won")) == 2
  expect tab.texts(css(".ending button")) == ["The next night", "Play this night again"]
}

// A step lets frames pass, but a hidden tab has none.
test "without a worker, the search waits until the ending is painted" with Searcher = Offline {} {
  tab = open_page()
  tab.hide()
  go_to(tab, 0, paced_until_dark)
  wait(2s)
  expect tab.is_visible("The candle goes out") and ways_back(tab).is_empty()
  tab.show()
  expect becomes_true(2s, () => ways_back(tab) == ["Turn back 6 actions"])
}

// This strays from the best way at its start, and at two later points.
test "however the candle is burned out in any night, the ending has the way back" {
  set_time_limit(2m)
  number = each(0..chapters.size)
  chapter = chapters[number]
  way = best_way(chapter)
  tab = open_page()
  var dice = random.new(7)
  for strays_at in [0, way.size / 2, way.size - 3] {
    var turns = way
    while tell(chapter, turns).night.has_left or tell(chapter, turns).night.wax > 0 {
      turns = play_out(chapter.palace, way[..strays_at], edit dice)
    }

    go_to(tab, number, turns)
    check_the_way_back(tab, number, turns)
  }
}
