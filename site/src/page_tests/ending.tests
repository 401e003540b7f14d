// What an ending shows, at the gate and in the dark.
import test_tabs { TestColor, css }
import ../helpers/plays { make_up, meet_with_two_keys }
import ../helpers/readings { headings, wax }
import ../helpers/steps { act, pick_night }
import ../helpers/tabs { open_page }

with test_tabs

test "the ending shows the memories, and which flames are still to be earned" {
  tab = open_page()
  meet_with_two_keys(tab)
  make_up(tab)
  tab.click("Leave the palace")
  expect tab.is_focused(css("h2", text: "One person leaves, with 2 true memories"))
  expect tab.texts(css(".memories b")) == ["The lullaby.", "The diary."]
  expect tab.texts(css(".honors li"))
    == ["Out whole, on 15 wax", "Every memory", "Every memory, on only 13 wax (not yet)"]

  // The braid is 448 wide, so the third wax ends at x = 76, and the fifteenth at x = 330.
  expect tab.color_at(css("#braid"), 76.0, 44.0) == TestColor { r: 255, g: 194, b: 102, a: 255 }
  expect tab.color_at(css("#braid"), 330.0, 60.0).a == 255
  expect tab.color_at(css("#braid"), 345.0, 60.0).a == 0
  tab.click("Play this night again")
  tab.click("Start again")
  expect wax(tab) == "20 of 20 wax"
}

test "giving the key back on the way down wastes nothing" {
  tab = open_page()
  act(tab, "amber", ["Step both ways", "Borrow the brass key", "Wind the music box"])
  act(tab, "amber", ["Go to the Cloakroom", "Give back the brass key", "Go to the Gate Hall"])
  act(tab, "rose", ["Borrow the silver key", "Unlock the diary", "Go to the Pantry"])
  act(tab, "rose", ["Go to the Gate Hall", "Rejoin Amber"])
  tab.click("Leave the palace")
  expect tab.texts(css(".honors .won"))
    == ["Out whole, on 13 wax", "Every memory", "Every memory, on only 13 wax"]
}

test "when the wax is gone nobody can act, but the last turn can be taken back" {
  tab = open_page()
  meet_with_two_keys(tab)
  for _ in 0..5 {
    act(tab, "rose", ["Go to the Pantry", "Go to the Gate Hall"])
  }

  expect wax(tab) == "0 of 20 wax" and tab.count(css(".offer")) == 0
  expect tab.has_text(css(".ending"), "There are 2 of you in the dark")
  tab.click("Turn back")
  expect headings(tab) == ["Amber in the Gate Hall", "Rose in the Pantry"]
  act(tab, "rose", ["Go to the Library"])
  tab.click("Light a new candle")
  tab.click("Start again")
  expect wax(tab) == "20 of 20 wax"
}

test "undoing the wrong promise still gets you out, but without the third memory" {
  tab = open_page()
  pick_night(tab, "The Last Dance")
  act(tab, "amber", ["Step both ways", "Promise her the last dance", "Go to the Balcony"])
  act(tab, "amber", ["Look through the telescope", "Go to the Salon", "Go to the Gallery"])
  act(tab, "amber", ["Go to the Ballroom"])
  act(tab, "rose", ["Promise her the last dance", "Go to the Clock Room", "Read the log"])
  act(tab, "rose", ["Go to the Map Room", "Beg off the dance", "Go to the Cloakroom"])
  act(tab, "rose", ["Go to the Ballroom", "Rejoin Amber"])
  expect tab.texts(css(".offer small"))
    == ["Only for one who promised the last dance to the Captain."]
  act(tab, "amber", ["Go to the Cloakroom", "Go to the Gate Hall", "Leave the palace"])
  expect tab.texts(css(".memories b")) == ["The red dress.", "The midnight coach."]
  expect tab.has_text(css(".moral"), "still keeping 1 memory to itself")
  expect tab.texts(css(".honors .won")) == ["Out whole, on 19 wax"]
}
