// Playing by the offers in the columns. The page's other rules each have a file in page_tests/.
import test_tabs { TestColor, becomes_true, css, role, wait }
import ./helpers/plays { divide_in_four, make_up, meet_with_two_keys }
import ./helpers/readings { headings, notice, pockets, wax }
import ./helpers/steps { act, offer, pick_night }
import ./helpers/tabs { open_page }

with test_tabs

test "the night in README.md plays as it's shown there, to three flames" {
  tab = open_page()
  tab.click("Step both ways")
  expect headings(tab) == ["Amber in the Nursery", "Rose in the Library"]
  expect wax(tab) == "18 of 20 wax"
  act(tab, "rose", ["Borrow the silver key", "Unlock the diary"])
  act(tab, "rose", ["Go to the Pantry", "Go to the Gate Hall"])
  act(tab, "amber", ["Borrow the brass key", "Wind the music box"])
  act(tab, "amber", ["Go to the Cloakroom", "Go to the Gate Hall"])
  expect tab.texts(css(".known")) == ["The lullaby", "The diary"] and wax(tab) == "10 of 20 wax"
  tab.click("Rejoin Rose")
  expect notice(tab)
    == "Amber holds the brass key, but Rose holds the silver key. "
      + "The palace lends a guest one key, and never two."
  tab.click("Turn back")
  expect headings(tab)[0] == "Amber in the Cloakroom" and wax(tab) == "11 of 20 wax"
  act(tab, "amber", ["Give back the brass key", "Go to the Gate Hall", "Rejoin Rose"])
  tab.click("Leave the palace")
  expect tab.is_visible("One person leaves, with 2 true memories")
  expect tab.texts(css(".honors .won"))
    == ["Out whole, on 13 wax", "Every memory", "Every memory, on only 13 wax"]
}

test "stepping both ways makes two columns, which burn one candle" {
  tab = open_page()
  expect headings(tab) == ["You in the Guest Room"] and wax(tab) == "20 of 20 wax"
  expect tab.texts(css(".offer")) == ["Step both ways −2", "Step left −1", "Step right −1"]
  tab.click("Step both ways")
  expect headings(tab) == ["Amber in the Nursery", "Rose in the Library"]
  expect wax(tab) == "18 of 20 wax"
  act(tab, "amber", ["Borrow the brass key"])
  act(tab, "rose", ["Go to the Pantry"])
  expect wax(tab) == "16 of 20 wax"
  expect pockets(tab, "amber") == ["Brass key"] and pockets(tab, "rose").is_empty()
}

test "a refusal names the conflict, costs nothing, and goes at the next action" {
  tab = open_page()
  meet_with_two_keys(tab)
  expect pockets(tab, "rose") == ["The diary", "Silver key at odds with Amber"]
  act(tab, "amber", ["Rejoin Rose"])
  expect tab.texts(role(:alert)) == [
    "Amber holds the brass key, but Rose holds the silver key. "
      + "The palace lends a guest one key, and never two.",
  ]
  expect wax(tab) == "10 of 20 wax" and headings(tab).size == 2
  act(tab, "amber", ["Go to the Cloakroom"])
  expect tab.count(role(:alert)) == 0
}

test "giving back a key lets two selves rejoin, with both memories" {
  tab = open_page()
  meet_with_two_keys(tab)
  expect tab.is_disabled(offer("amber", "Leave the palace"))
  make_up(tab)
  expect headings(tab) == ["You in the Gate Hall"] and wax(tab) == "6 of 20 wax"
  expect pockets(tab, "amber") == ["The lullaby", "The diary", "Silver key"]
  expect tab.texts(css(".memory b")) == ["The lullaby.", "The diary."]
  expect tab.is_enabled("Leave the palace")
}

test "a double click doesn't also take the offer that comes under the pointer" {
  tab = open_page()
  tab.click("Step both ways")
  _ = tab.bounding_box(offer("amber", "Borrow the brass key"))  // Only Chromium has a layout.
  tab.double_click(offer("amber", "Borrow the brass key"))
  expect wax(tab) == "17 of 20 wax"
}

test "a coin that's spent twice is made good by spending it the same way" {
  tab = open_page()
  pick_night(tab, "One Coin, Spent Twice")
  act(tab, "amber", ["Step both ways", "Pay the Sibyl"])
  expect pockets(tab, "rose") == ["The coin at odds with Amber"]
  act(tab, "amber", ["Ask for your coin back", "Go to the Orangery", "Go to the Jetty"])
  act(tab, "rose", ["Go to the Cistern", "Pay the ferry", "Go to the Jetty", "Rejoin Amber"])
  expect tab.texts(role(:alert)) == [
    "Rose spent the coin on the ferry, but Amber still has the coin. One coin can’t be in two places.",
  ]

  act(tab, "amber", ["Pay the ferry", "Rejoin Rose"])
  expect pockets(tab, "amber") == ["The cards", "Coin: spent on the ferry"]
}

test "two of three selves can rejoin, and a belonging can be at odds with a promise" {
  tab = open_page()
  pick_night(tab, "Cold Iron")
  act(tab, "amber", ["Step both ways", "Borrow the iron key", "Go to the Gallery"])
  act(tab, "amber", ["Go to the Cloakroom", "Go to the Ballroom"])
  act(tab, "rose", ["Go to the Dressing Room", "Step both ways", "Swear to carry no iron"])
  act(tab, "rose", ["Go to the Ballroom", "Rejoin Amber"])
  expect tab.has_text(role(:alert), "Rose swore to carry no iron, but Amber holds the iron key.")
  act(tab, "jade", ["Swear silence, and listen", "Go to the Pantry", "Go to the Orangery"])
  act(tab, "jade", ["Go to the Ballroom", "Rejoin Amber"])
  expect headings(tab) == ["Amber in the Ballroom", "Rose in the Ballroom"]

  // Neither could have done this alone.
  act(tab, "amber", ["Wind up the orchestra"])
  expect pockets(tab, "amber")
    == ["The harp", "The last verse", "Iron key at odds with Rose", "To keep silence"]
  expect pockets(tab, "rose") == ["To carry no iron at odds with Amber"]
  expect wax(tab) == "23 of 40 wax"
}

test "four selves become one, and the story ends" {
  set_time_limit(2m)
  tab = open_page()
  pick_night(tab, "Ilse")
  divide_in_four(tab)
  expect headings(tab)
    == ["Amber in the Parlor", "Jade in the Theater", "Rose in the Theater", "Iris in the Aviary"]
  act(tab, "jade", ["Play the Sun"])
  act(tab, "rose", ["Play the Moon", "Give back the moon mask", "Rejoin Jade"])
  act(tab, "jade", ["Give back the sun mask", "Go to the Ballroom"])
  act(tab, "amber", ["Promise to stay", "Go to the Music Room", "Sit with the Harpist"])
  act(tab, "amber", ["Go to the Cloakroom", "Go to the Ballroom"])
  act(tab, "iris", ["Promise to take her home", "Go to the Cistern", "Tell the Ferrywoman"])
  act(tab, "iris", ["Go to the Gate Hall", "Go to the Ballroom", "Rejoin Amber"])
  expect tab.texts(css(".refusal p")) == [
    "Iris wears the moon mask, but Amber wears the sun mask. You have only one face to cover.",
    "Iris promised to take her home, but Amber promised to stay forever. Morning can only come one way.",
  ]

  act(tab, "amber", ["Go to the Cloakroom", "Give back the sun mask", "Go to the Ballroom"])
  act(tab, "amber", ["Say that you can’t stay", "Rejoin Iris", "Rejoin Jade"])
  expect tab.texts(css(".offer small")) == ["Not for one who promised to take her home."]
  act(tab, "amber", ["Say that you won’t make her go", "Offer her the candle"])
  wait(2s)

  // Ilse is there, in red.
  expect tab.color_at(css("#palace"), 664.0, 330.0) is TestColor { r: 200..=255, g: 0..=139, .. }
  act(tab, "amber", ["Go to the Gate Hall", "Leave the palace"])
  expect tab.has_text(css(".moral"), "She blows out the candle.")
  expect tab.texts(css(".honors .won")) == ["Out whole, on 36 wax", "Every memory"]
  expect tab.texts(css(".ending button")) == ["Dream on", "Play this night again"]
}

test "the first and the fourth of four selves are refused by name, and then rejoin" {
  set_time_limit(2m)
  tab = open_page()
  pick_night(tab, "Ilse")
  divide_in_four(tab)
  act(tab, "amber", ["Go to the Music Room", "Go to the Cloakroom"])
  act(tab, "iris", ["Go to the Cistern", "Go to the Gate Hall", "Go to the Ballroom"])
  act(tab, "iris", ["Go to the Cloakroom", "Rejoin Amber"])
  expect tab.texts(css(".refusal p"))
    == ["Iris wears the moon mask, but Amber wears the sun mask. You have only one face to cover."]
  expect pockets(tab, "iris") == ["Moon mask at odds with Amber and Jade"]
  act(tab, "amber", ["Give back the sun mask", "Rejoin Iris"])
  expect headings(tab) == ["Amber in the Cloakroom", "Jade in the Theater", "Rose in the Theater"]
  expect pockets(tab, "amber") == ["Moon mask at odds with Jade"] and wax(tab) == "24 of 42 wax"
}

test "the night can be played from the keyboard" {
  tab = open_page()
  tab.press("z")
  tab.press("a")
  expect becomes_true(10s, () => tab.is_focused("Step both ways"))
  tab.press("enter")
  expect headings(tab).size == 2
  tab.press("z")
  expect wax(tab) == "20 of 20 wax"
}

test "nothing that's pressed at random breaks the page" {
  set_time_limit(2m)
  open_page().run_random_steps(80)
}
