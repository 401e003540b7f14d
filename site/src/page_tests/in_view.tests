// What comes into view by itself: a column, a refusal, the flame's answer and an ending.
import json
import random
import test_tabs { BrowserTab, becomes_true, css, role, wait }
import ../helpers/canvas { click_room, tap_room }
import ../helpers/plays { go_into_the_cistern, go_to_the_jetty, meet_with_two_keys }
import ../helpers/readings { headings, wax }
import ../helpers/saves { every_night_won, go_to, saved_in, saved_turns, store, store_text }
import ../helpers/screen { has_slid_off, phone_height, scroll, short_window, shows_whole }
import ../helpers/steps { act, ask, pick_dream, pick_night }
import ../helpers/tabs { open_page }
import ../helpers/turns { best_way, divided, paced_until_dark, paced_until_wax_is }
import ../nights/nights { chapters }
import ../rules/rooms { Room }
import ../save { Save }
import ../story/chronicle { tell }

with test_tabs

test "on a phone held sideways, a click on the mirror leaves the palace where it was" {
  tab = open_page(is_still: true)
  tab.resize(844, 390)
  before = tab.bounding_box(css("#palace"))
  click_room(tab, chapters[0].palace, :guest_room)
  expect wax(tab) == "18 of 20 wax"
  expect tab.bounding_box(css("#palace")) == before
}

test "on a phone held upright, a click on a room brings up the self who walks there" {
  tab = open_page(is_still: true)
  tab.resize(390, 740)
  click_room(tab, chapters[0].palace, :guest_room)
  expect has_slid_off(tab, "rose")
  click_room(tab, chapters[0].palace, :pantry)
  expect headings(tab) == ["Amber in the Nursery", "Rose in the Pantry"]
  expect not has_slid_off(tab, "rose")
}

// The rooms include those that a self can walk to, those that one stands in, and those that are
// neither.
test "a click on any room scrolls only sideways, and to the self that it's about" {
  set_time_limit(2m)
  (width, height) = each((844, 390), (740, 290), (390, 740), (320, 500))
  tab = open_page(is_still: true)
  tab.resize(width, height)
  chapter = chapters[4]
  var dice = random.new(7), most_selves = 0
  for scrolled_by in [0.0, 40.0] {
    go_to(tab, 4, divided)
    act(tab, "amber", ["Put on the sun mask"])
    act(tab, "rose", ["Put on the moon mask"])
    tab.scroll_by(css("#palace"), 0.0, -1000.0)
    tab.scroll_by(css("#palace"), 0.0, scrolled_by)
    var rooms: List<Room> = [:dressing_room, :gallery, :dressing_room, :gallery]
    rooms += chapter.palace.places.map(place => place.room)
    dice.shuffle(edit rooms[4..])
    for room in rooms {
      before = (tab.bounding_box(css("#palace")), saved_turns(tab))
      click_room(tab, chapter.palace, room)
      expect tab.bounding_box(css("#palace")) == before.0

      told = tell(chapter, saved_turns(tab))
      most_selves = max(most_selves, told.columns.size)
      standing = told.night.selves.find_where(guest => guest.room == room)
      who = if told.turns == before.1 { standing else continue } else { told.last_to_act }
      expect not has_slid_off(tab, told.columns[who].voice.name)
    }
  }

  expect most_selves == 4
}

const ambers_offers = css("#self-amber .offers")

test "a refusal can be seen in a short window that's scrolled down to the offers" {
  tab = open_page()
  tab.resize(740, short_window)
  meet_with_two_keys(tab)
  scroll(tab, ambers_offers, 1000.0)
  act(tab, "amber", ["Rejoin Rose"])
  expect shows_whole(tab, css(".refusal"), short_window)
}

type Answer = refusal | next_action | no_way_out

test "every answer comes into view each time, wherever the page is scrolled to" {
  set_time_limit(2m)
  answer: Answer = each(:refusal, :next_action, :no_way_out)
  tab = open_page()
  tab.resize(320, short_window)
  if answer == :no_way_out { tab.click("Step left") } else { meet_with_two_keys(tab) }
  shown = match answer {
    :refusal => css(".refusal")
    :next_action => css(".advised")
    :no_way_out => css(".hint")
  }

  for down_by in [1000.0, -1000.0, 1000.0] {
    scroll(tab, ambers_offers, down_by)
    if answer == :refusal { act(tab, "amber", ["Rejoin Rose"]) } else { tab.press("a") }
    expect becomes_true(5s, () => not tab.has_text(css(".notice"), "thinking"))
    expect shows_whole(tab, shown, short_window)
  }
}

test "the way back comes into view when the reader has scrolled down to take the last step" {
  tab = open_page()
  tab.resize(320, short_window)
  pick_night(tab, "One Coin, Spent Twice")
  go_to_the_jetty(tab)
  scroll(tab, ambers_offers, 1000.0)
  go_into_the_cistern(tab)
  wait(1s)
  expect shows_whole(tab, css(".hint"), short_window)
}

test "the way back comes into view when a click on the palace leaves nobody able to act" {
  tab = open_page(is_still: true)
  pick_night(tab, "One Coin, Spent Twice")
  go_to_the_jetty(tab)
  tab.resize(each(740, 320), short_window)
  click_room(tab, chapters[2].palace, :cistern)
  wait(1s)
  expect shows_whole(tab, css(".hint"), short_window)
}

fn check_advice_on_a_phone(tab: BrowserTab, label: Str, name: Str) {
  ask(tab)
  expect tab.texts(css(".hint")) == ["The flame leans toward “{label}” for {name}."]
  expect shows_whole(tab, css(".advised"), phone_height, inside: css(".selves"))
  expect shows_whole(tab, css(".hint"), phone_height, inside: css("main"))
}

test "on a phone, the advised offer shows whole when another's column was in the middle" {
  set_time_limit(2m)
  tab = open_page(is_phone: true)
  pick_night(tab, "Ilse")
  act(tab, "amber", ["Step both ways", "Put on the sun mask", "Go to the Dressing Room"])
  act(tab, "amber", ["Step left", "Promise to stay", "Go to the Music Room"])
  act(tab, "amber", ["Sit with the Harpist"])
  act(tab, "rose", ["Put on the moon mask", "Go to the Gallery", "Step both ways"])
  act(tab, "rose", ["Play the Moon", "Give back the moon mask"])
  check_advice_on_a_phone(tab, "Go to the Cloakroom", "Amber")
}

test "on a phone, the advised offer shows whole after a tap has brought up another column" {
  set_time_limit(2m)
  tab = open_page(is_phone: true)
  act(tab, "amber", ["Step both ways", "Borrow the brass key", "Wind the music box"])
  act(tab, "amber", ["Go to the Cloakroom", "Give back the brass key"])
  tap_room(tab, chapters[0].palace, :library)
  check_advice_on_a_phone(tab, "Go to the Gate Hall", "Amber")
}

test "on a phone, the advised offer shows whole after following the flame for twenty actions" {
  set_time_limit(2m)
  tab = open_page(is_phone: true)
  pick_night(tab, "Cold Iron")
  for _ in 0..20 {
    ask(tab)
    tab.tap(css(".advised"))
  }

  check_advice_on_a_phone(tab, "Go to the Ballroom", "Rose")
}

// The positions are from the best way through the last night, while there are several selves.
test "wherever anything has scrolled to, the advised offer shows, and its sentence if both fit" {
  set_time_limit(2m)
  (width, height) = each((390, 740), (320, 260), (740, short_window), (320, 200), (600, 480))
  chapter = chapters[4]
  way = best_way(chapter)
  tab = open_page(is_phone: true)
  tab.set_frame_rate(1)
  tab.resize(width, height)
  var dice = random.new(width)
  (row, hint, advised) = (css(".selves"), css(".hint"), css(".advised"))
  for taken in 12..way.size - 4 by 2 {
    go_to(tab, 4, way[..taken])
    tab.scroll_by(row, F64(dice.below(1200) - 600), F64(dice.below(400) - 200))
    tab.scroll_by(css("#palace"), 0.0, F64(dice.below(800) - 400))
    tab.press("a")
    expect becomes_true(5s, () => tab.count(hint) == 1)
    expect shows_whole(tab, advised, height, inside: row)
    if shows_whole(tab, hint, height, inside: css("main")) { continue }

    // The two are never closer than when the columns are scrolled to their foot.
    tab.scroll_by(advised, 0.0, 1000.0)
    offer = tab.bounding_box(advised)
    expect offer.y + offer.height - tab.bounding_box(hint).y > F64(height)
  }
}

test "an ending comes into view, even if a click on the palace brought it on" {
  tab = open_page(is_still: true)
  tab.resize(each(740, 320), short_window)
  go_to(tab, 0, paced_until_wax_is(1))
  click_room(tab, chapters[0].palace, :hall)
  expect shows_whole(tab, css("h2", text: "The candle goes out"), short_window)
}

// The ending has 20 pixels of padding above its heading.
fn is_at_its_top(tab: BrowserTab, height: Int) -> Bool {
  (ending, heading) = (css(".ending"), css(".ending h2"))
  (tab.bounding_box(heading).y - tab.bounding_box(ending).y).round() == 20.0
    and shows_whole(tab, heading, height, inside: ending)
}

test "on a phone, one ending after another opens at its top" {
  set_time_limit(2m)
  tab = open_page(is_phone: true)
  store_text(tab, every_night_won)
  pick_night(tab, "Cold Iron")
  scroll(tab, css(".ending"), 2000.0)
  expect not is_at_its_top(tab, phone_height)
  tab.tap("The next night")
  expect tab.texts(css(".ending h2")) == ["One person leaves, with 5 true memories"]
  expect is_at_its_top(tab, phone_height)
  scroll(tab, css(".ending"), 2000.0)
  pick_night(tab, "Cold Iron")
  expect is_at_its_top(tab, phone_height)
}

test "choosing the night that's already open leaves its ending where it's scrolled to" {
  set_time_limit(2m)
  tab = open_page(is_phone: true)
  way = best_way(chapters[4])
  go_to(tab, 4, way[..way.size - 1])
  tab.tap("Leave the palace")
  scroll(tab, css(".ending"), 2000.0)
  heading = tab.bounding_box(css("h2", text: "One person leaves, with 5 true memories"))
  pick_night(tab, "Ilse")
  wait(1s)
  expect tab.bounding_box(css(".ending h2")) == heading
  expect not heading.overlaps(tab.bounding_box(css(".ending")))
}

type Way = the_next_night | the_list | another_tabs_night | another_tabs_turns | leaving | a_reload

test "whatever leads to an ending, it opens at its top, and then stays where it's scrolled to" {
  set_time_limit(2m)
  (width, height) = each((390, 740), (740, short_window), (320, 340))
  tab = open_page(is_phone: true)
  tab.set_frame_rate(1)
  tab.resize(width, height)
  for way in Way.all {
    var save = Save { ..json.decode<Save>(every_night_won), night_number: 0 }
    store(tab, save)
    scroll(tab, css(".ending"), 2000.0)
    match way {
      :the_next_night => tab.press_in("The next night", "enter")
      :the_list => pick_night(tab, "Ilse")
      :another_tabs_night => go_to(tab, 3, save.progress(3).turns)
      :another_tabs_turns => go_to(tab, 0, paced_until_dark)
      :leaving => {
        tab.press("z")
        tab.click("Leave the palace")
      }
      :a_reload => tab.reload()
    }

    expect is_at_its_top(tab, height)

    // A way back may arrive, and another tab saves something about another night.
    scroll(tab, css(".ending"), 2000.0)
    heading = tab.bounding_box(css(".ending h2"))
    save = saved_in(tab)
    save.nights.swap_remove(2)
    store(tab, save)
    wait(2s)
    expect tab.bounding_box(css(".ending h2")) == heading
  }
}

test "the refusal of a dream's number can be seen in a short window" {
  tab = open_page()
  tab.resize(each(320, 740), short_window)
  pick_dream(tab, "400")
  expect shows_whole(tab, role(:alert), short_window)
}
