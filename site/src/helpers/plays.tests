// Parts of nights, played by their offers. To begin at a position without playing up to it, use
// `go_to` in saves.tests.
import test_tabs { BrowserTab, wait }
import ./saves { go_to }
import ./screen { has_slid_off }
import ./steps { act, pick_night }
import ./tabs { open_page }
import ./turns { met_with_two_keys, paced_until_dark }

// On the first night, each self borrows a key, uses it and comes down to the gate, for ten wax.
pub fn meet_with_two_keys(tab: BrowserTab) {
  act(tab, "amber", ["Step both ways", "Borrow the brass key", "Wind the music box"])
  act(tab, "rose", ["Borrow the silver key", "Unlock the diary"])
  act(tab, "amber", ["Go to the Cloakroom", "Go to the Gate Hall"])
  act(tab, "rose", ["Go to the Pantry", "Go to the Gate Hall"])
}

// After the meeting, this burns the other ten wax.
pub fn pace_until_dark(tab: BrowserTab) {
  for _ in 0..5 {
    act(tab, "amber", ["Go to the Pantry", "Go to the Gate Hall"])
  }
}

// After the meeting, Amber gives back her key and rejoins Rose, for four more wax.
pub fn make_up(tab: BrowserTab) {
  act(tab, "amber", [
    "Go to the Cloakroom",
    "Give back the brass key",
    "Go to the Gate Hall",
    "Rejoin Rose",
  ])
}

// After making up, this leaves one wax, at the gate.
pub fn return_the_silver_key(tab: BrowserTab) {
  act(tab, "amber", ["Go to the Pantry", "Go to the Library", "Give back the silver key"])
  act(tab, "amber", ["Go to the Pantry", "Go to the Gate Hall"])
}

// On the third night, this leaves one self with no coin for the ferry.
pub fn go_to_the_jetty(tab: BrowserTab) {
  act(tab, "amber", ["Step left", "Pay the Sibyl", "Go to the Orangery", "Go to the Jetty"])
}

// This goes on from there, and leaves it with 25 wax and no stair to climb.
pub fn go_into_the_cistern(tab: BrowserTab) { act(tab, "amber", ["Go to the Cistern"]) }

// On the last night, this takes ten wax.
pub fn divide_in_four(tab: BrowserTab) {
  act(tab, "amber", [
    "Step both ways",
    "Put on the sun mask",
    "Go to the Dressing Room",
    "Step both ways",
  ])
  act(tab, "rose", ["Put on the moon mask", "Go to the Gallery", "Step both ways"])
}

pub type Situation = under_way | shut_in | burned_out | won

pub fn open_at(situation: Situation) -> BrowserTab {
  tab = open_page()
  match situation {
    :under_way => go_to(tab, 0, met_with_two_keys)
    :burned_out => go_to(tab, 0, paced_until_dark)
    :shut_in => {
      pick_night(tab, "One Coin, Spent Twice")
      go_to_the_jetty(tab)
      go_into_the_cistern(tab)
    }
    :won => {
      go_to(tab, 0, met_with_two_keys)
      make_up(tab)
      tab.click("Leave the palace")
    }
  }

  wait(1s)
  tab
}

// On the first night, in a narrow window, this leaves Amber in the Nursery with 15 wax, and her
// column on the screen.
pub fn leave_rose_at_the_gate(tab: BrowserTab) {
  tab.click("Step both ways")
  act(tab, "rose", ["Go to the Pantry", "Go to the Gate Hall"])
  act(tab, "amber", ["Borrow the brass key"])
  expect not has_slid_off(tab, "amber") and has_slid_off(tab, "rose")
}
