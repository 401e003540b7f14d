import random
import test_tabs { BrowserTab, becomes_true, css, wait }
import ../helpers/canvas { tap_room }
import ../helpers/plays { go_into_the_cistern, go_to_the_jetty, meet_with_two_keys }
import ../helpers/random_play { play_out }
import ../helpers/readings { headings, notice, wax }
import ../helpers/saves { go_to }
import ../helpers/screen { phone_height, scroll, short_window, shows_whole }
import ../helpers/steps { act, ask, check_the_way_back, pick_night }
import ../helpers/tabs { Offline, open_page }
import ../helpers/turns { best_way }
import ../nights/nights { chapters }
import ../search/searcher { Searcher }
import ../story/chronicle { tell }

with test_tabs

test "the flame names a self and its next action, and asking burns nothing" {
  tab = open_page()
  meet_with_two_keys(tab)
  ask(tab)
  expect tab.texts(css(".hint")) == ["The flame leans toward “Go to the Cloakroom” for Amber."]
  expect tab.count(css(".advised")) == 1 and wax(tab) == "10 of 20 wax"
  tab.click(css("#self-amber .advised"))
  expect tab.count(css(".hint")) == 0 and tab.count(css(".advised")) == 0
}

test "doing whatever the flame says earns all three flames" {
  set_time_limit(2m)
  tab = open_page()
  pick_night(tab, "One Coin, Spent Twice")
  while tab.is_enabled("Ask the flame") {
    ask(tab)
    tab.click(css(".advised"))
  }

  expect tab.count(css(".honors .won")) == 3
}

test "when the night is lost, the flame offers to turn back to the last hopeful moment" {
  tab = open_page()
  meet_with_two_keys(tab)

  // It takes 5 wax to finish from the hall, and 6 from the pantry.
  act(tab, "rose", [
    "Go to the Pantry",
    "Go to the Gate Hall",
    "Go to the Pantry",
    "Go to the Gate Hall",
  ])
  act(tab, "rose", ["Go to the Pantry", "Go to the Gate Hall", "Go to the Pantry"])
  ask(tab)
  tab.click("Turn back 3 actions")
  expect wax(tab) == "6 of 20 wax"
  expect headings(tab) == ["Amber in the Gate Hall", "Rose in the Gate Hall"]
}

const no_way_out = "The flame gutters. There is no way out from here."

test "when nobody can act, the flame offers a way back unasked, and again after a reload" {
  tab = open_page()
  pick_night(tab, "One Coin, Spent Twice")
  goal = notice(tab)
  expect goal.starts_with("Leave by the gate")
  go_to_the_jetty(tab)
  wait(2s)
  expect notice(tab) == goal
  go_into_the_cistern(tab)
  expect becomes_true(2s, () => notice(tab) == "{no_way_out} Turn back 5 actions")
  tab.reload()
  expect becomes_true(2s, () => notice(tab) == "{no_way_out} Turn back 5 actions")
  tab.click("Turn back 5 actions")
  expect headings(tab) == ["You in the Guest Room"] and wax(tab) == "30 of 30 wax"
  expect notice(tab) == goal
}

test "wherever a night stops dead there's a way back, and one action sooner the flame is quiet" {
  set_time_limit(2m)
  tab = open_page()
  var dice = random.new(7), dead_ends = 0
  for number, chapter in chapters {
    for _ in 0..60 {
      turns = play_out(chapter.palace, [], edit dice)
      if tell(chapter, turns).night.is_over() { continue }
      dead_ends += 1
      go_to(tab, number, turns[..turns.size - 1])
      wait(1s)
      expect notice(tab).starts_with("Leave by the gate")
      go_to(tab, number, turns)
      check_the_way_back(tab, number, turns)
    }
  }

  expect dead_ends >= 5
}

test "the flame says when a memory has been left behind for good" {
  tab = open_page()
  pick_night(tab, "Cold Iron")
  act(tab, "amber", ["Step both ways"])
  act(tab, "rose", ["Go to the Dressing Room", "Step right"])
  ask(tab)
  expect tab.has_text(css(".hint"), "1 memory is out of reach now")
}

test "the flame answers at the start of the last night" {
  set_time_limit(2m)
  tab = open_page()
  pick_night(tab, "Ilse")
  ask(tab)
  expect tab.texts(css(".hint")) == ["The flame leans toward “Step both ways”."]
}

test "an answer that comes after the reader has moved on is dropped" {
  tab = open_page()
  tab.click("Ask the flame")
  expect tab.is_visible("The flame wavers, thinking…")
  tab.click("Step both ways")
  wait(1s)
  expect tab.count(css(".hint")) == 0 and tab.count(css(".advised")) == 0
}

test "the flame answers when its worker can't be loaded" with Searcher = Offline {} {
  tab = open_page()
  ask(tab)
  expect tab.texts(css(".hint")) == ["The flame leans toward “Step both ways”."]
}

test "without a worker, it gives each kind of advice just the same" with Searcher = Offline {} {
  (step, advice) = each(
    ("Step both ways", "The flame leans toward “Borrow the brass key” for Amber."),
    ("Step left", "The flame gutters. There is no way out from here. Turn back 1 action"),
  )

  tab = open_page()
  tab.click(step)
  ask(tab)
  expect tab.texts(css(".hint")) == [advice]
}

const ambers_offers = css("#self-amber .offers")

test "a refusal can be seen in a short window that's scrolled down to the offers" {
  tab = open_page()
  tab.resize(740, short_window)
  meet_with_two_keys(tab)
  scroll(tab, ambers_offers, 1000.0)
  act(tab, "amber", ["Rejoin Rose"])
  expect shows_whole(tab, css(".refusal"), short_window)
}

type Answer = refusal | next_action | no_way_out

test "every answer comes into view each time, wherever the page is scrolled to" {
  set_time_limit(2m)
  answer: Answer = each(:refusal, :next_action, :no_way_out)
  tab = open_page()
  tab.resize(320, short_window)
  if answer == :no_way_out { tab.click("Step left") } else { meet_with_two_keys(tab) }
  shown = match answer {
    :refusal => css(".refusal")
    :next_action => css(".advised")
    :no_way_out => css(".hint")
  }

  for down_by in [1000.0, -1000.0, 1000.0] {
    scroll(tab, ambers_offers, down_by)
    if answer == :refusal { act(tab, "amber", ["Rejoin Rose"]) } else { tab.press("a") }
    expect becomes_true(5s, () => not tab.has_text(css(".notice"), "thinking"))
    expect shows_whole(tab, shown, short_window)
  }
}

test "the way back comes into view when the reader has scrolled down to take the last step" {
  tab = open_page()
  tab.resize(320, short_window)
  pick_night(tab, "One Coin, Spent Twice")
  go_to_the_jetty(tab)
  scroll(tab, ambers_offers, 1000.0)
  go_into_the_cistern(tab)
  wait(1s)
  expect shows_whole(tab, css(".hint"), short_window)
}

fn check_advice_on_a_phone(tab: BrowserTab, label: Str, name: Str) {
  ask(tab)
  expect tab.texts(css(".hint")) == ["The flame leans toward “{label}” for {name}."]
  expect shows_whole(tab, css(".advised"), phone_height, inside: css(".selves"))
  expect shows_whole(tab, css(".hint"), phone_height, inside: css("main"))
}

test "on a phone, the advised offer shows whole when another's column was in the middle" {
  set_time_limit(2m)
  tab = open_page(is_phone: true)
  pick_night(tab, "Ilse")
  act(tab, "amber", ["Step both ways", "Put on the sun mask", "Go to the Dressing Room"])
  act(tab, "amber", ["Step left", "Promise to stay", "Go to the Music Room"])
  act(tab, "amber", ["Sit with the Harpist"])
  act(tab, "rose", ["Put on the moon mask", "Go to the Gallery", "Step both ways"])
  act(tab, "rose", ["Play the Moon", "Give back the moon mask"])
  check_advice_on_a_phone(tab, "Go to the Cloakroom", "Amber")
}

test "so it does after a tap on the palace has brought up another column" {
  set_time_limit(2m)
  tab = open_page(is_phone: true)
  act(tab, "amber", ["Step both ways", "Borrow the brass key", "Wind the music box"])
  act(tab, "amber", ["Go to the Cloakroom", "Give back the brass key"])
  tap_room(tab, chapters[0].palace, :library)
  check_advice_on_a_phone(tab, "Go to the Gate Hall", "Amber")
}

test "so it does after the flame has been followed for twenty actions" {
  set_time_limit(2m)
  tab = open_page(is_phone: true)
  pick_night(tab, "Cold Iron")
  for _ in 0..20 {
    ask(tab)
    tab.tap(css(".advised"))
  }

  check_advice_on_a_phone(tab, "Go to the Ballroom", "Rose")
}

// The positions are from the best way through the last night, while there are several selves.
test "wherever anything has scrolled to, the advised offer shows, and its sentence if both fit" {
  set_time_limit(2m)
  (width, height) = each((390, 740), (320, 260), (740, short_window), (320, 200), (600, 480))
  chapter = chapters[4]
  way = best_way(chapter)
  tab = open_page(is_phone: true)
  tab.set_frame_rate(1)
  tab.resize(width, height)
  var dice = random.new(width)
  (row, hint, advised) = (css(".selves"), css(".hint"), css(".advised"))
  for taken in 12..way.size - 4 by 2 {
    go_to(tab, 4, way[..taken])
    tab.scroll_by(row, F64(dice.below(1200) - 600), F64(dice.below(400) - 200))
    tab.scroll_by(css("#palace"), 0.0, F64(dice.below(800) - 400))
    tab.press("a")
    expect becomes_true(5s, () => tab.count(hint) == 1)
    expect shows_whole(tab, advised, height, inside: row)
    if shows_whole(tab, hint, height, inside: css("main")) { continue }

    // The two are never closer than when the columns are scrolled to their foot.
    tab.scroll_by(advised, 0.0, 1000.0)
    offer = tab.bounding_box(advised)
    expect offer.y + offer.height - tab.bounding_box(hint).y > F64(height)
  }
}
