import random
import ../dreams/year { dream }
import ../helpers/crowd { crowded, deed, four_meet }
import ../helpers/turns { best_way }
import ../nights/nights { chapters }
import ../nights/two_keys
import ../rules/palace { Deed }
import ./census { least_wax_by_census }
import ./plain { Score, best_by_trying_everything, needs_its_least_wax, open_turns }

// Plays the way that the search found, so that the night's rules judge it.
fn best_by_search(palace: Palace, start: Night) -> Score? {
  way = try best_way_out(palace, start)
  var night = start
  for turn in way.turns { night.act(palace, turn) }
  expect night.has_left and night.selves[0].memories.size == way.memories
  (way.memories, night.wax)
}

fn after_wandering(palace: Palace, start: Night, choices: [u8]) -> Night {
  var night = start
  for choice in choices {
    turns = open_turns(palace, night).filter(turn => turn.move != :leave)
    if turns.is_empty() { break }
    night.act(palace, turns[Int(choice) % turns.size])
  }

  night
}

test "the first night takes 13 wax, and can't be done on 12" {
  palace = two_keys.night.palace
  expect best_by_search(palace, Night(palace)) == some((2, 7))
  expect best_by_search(palace, Night(Palace { ..palace, wax: 13 })) == some((2, 0))
  expect best_by_search(palace, Night(Palace { ..palace, wax: 12 })) is none
}

test "from anywhere in the first night, the search finds what trying everything does" (
  choices: List<u8>,
) {
  palace = two_keys.night.palace
  night = after_wandering(palace, Night(palace), [0] + choices.first_items(12))
  expect best_by_search(palace, night) == best_by_trying_everything(palace, night)
}

// The other nights take a minute, and so are in slow/least_wax.sh.
test "trying everything agrees about the least wax for the first three nights" {
  expect needs_its_least_wax(chapters[each(0..3)])
}

test "trying everything agrees about the least wax for every dream that has one mirror" {
  expect needs_its_least_wax(dream(1 + 3 * each(0..122)))
}

// The dreams that have three mirrors take minutes, and so are in slow/dreams.sh.
test "a census of every position agrees about the first four nights, and the other dreams" {
  set_time_limit(2m)
  number = each(1..=365)
  if number <= 4 {
    expect least_wax_by_census(chapters[number - 1]) == chapters[number - 1].least_wax
  }

  if number % 3 != 0 {
    expect least_wax_by_census(dream(number)) == dream(number).least_wax
  }
}

// This follows the best way for 18 turns, so that there's little enough left to try it all.
test "after straying late in any night, the search finds what trying everything does" {
  set_time_limit(2m)
  chapter = chapters[each(1..chapters.size)]
  palace = chapter.palace
  var start = Night(palace), dice = random.new(7)
  for turn in best_way(chapter).first_items(18) { start.act(palace, turn) }
  for strays in 0..24 {
    night = after_wandering(palace, start, List.filled_by(strays / 2, _ => u8(dice.below(256))))
    expect best_by_search(palace, night) == best_by_trying_everything(palace, night)
  }
}

// Each self takes either key or none, and the wax runs from too little to enough.
test "from any meeting of four selves, the search finds what trying everything does" {
  palace = Palace { ..crowded.palace, wax: each(13..=16) }
  var night = Night(palace)
  for turn in four_meet { night.act(palace, turn) }
  for who in 0..4 {
    if each(none, some(0), some(1)) is some(key) {
      night.act(palace, Turn { who, move: :perform(key) })
    }
  }

  expect best_by_search(palace, night) == best_by_trying_everything(palace, night)
}

// Each self trades its key for a claim on the coin. Only the two with the same claim can rejoin,
// and only with both of their memories can any claim be given up.
const rival_claims: List<Deed> = [
  Deed { ..deed(""), loses: :brass_key, gains: :coin, teaches: :lullaby },
  Deed { ..deed(""), loses: :brass_key, gains: :coin, teaches: :diary },
  Deed { ..deed(""), loses: :brass_key, gains: :paid_sibyl },
  Deed { ..deed(""), loses: :brass_key, gains: :paid_ferry },
  Deed { ..deed(""), recalls: [:lullaby, :diary], loses: :coin },
  Deed { ..deed(""), recalls: [:lullaby, :diary], loses: :paid_sibyl },
]

test "when only one pair of four selves can rejoin first, the search finds that pair" {
  palace = Palace { ..crowded.palace, deeds: rival_claims, brought: :brass_key }
  other = each(1..4)
  one = each(0..other)
  var night = Night(palace)
  for turn in four_meet { night.act(palace, turn) }
  for number, who in [one, other] + [0, 1, 2, 3].filter(who => who != one and who != other) {
    night.act(palace, Turn { who, move: :perform(number) })
  }

  // Ten wax is gone, and it takes three reunions, two deeds and the gate.
  expect best_by_search(palace, night) == some((2, 24))
}
