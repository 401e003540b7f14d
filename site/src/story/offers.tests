import random
import ../helpers/crowd { crowded, four_meet }
import ../helpers/random_play { every_move, wander }
import ../helpers/turns { told_after }
import ../nights/nights { chapters }
import ../nights/two_keys
import ./chronicle { tell }

const first_palace = two_keys.night.palace

fn offered(chronicle: Chronicle, who: Int) -> List<Text> {
  offers(first_palace, chronicle, who).map(offer => {
    if offer.obstacle is some(why) { "{offer.label}: {why}" } else { offer.label }
  })
}

test "a mirror can be passed in three ways" {
  expect offered(told_after([]), 0) == ["Step both ways", "Step left", "Step right"]
}

test "a deed that can't be done yet says what it needs" {
  expect offered(told_after([(0, :step_both_ways)]), 0) == [
    "Borrow the brass key",
    "Wind the music box: Only for one who holds the brass key.",
    "Go to the Cloakroom",
  ]
}

test "two selves with a key each may try to rejoin, and each hears the conflict from its own side" {
  met = told_after([
    (0, :step_both_ways),
    (0, :perform(0)),
    (1, :perform(4)),
    (0, :walk(:cloakroom)),
    (1, :walk(:pantry)),
    (1, :walk(:hall)),
    (1, :walk(:cloakroom)),
  ])

  // Rose has never been in the nursery, and so can't see its stair.
  expect offered(met, 1) == ["Rejoin Amber", "Go to the Gate Hall"]
  expect offered(met, 0)
    == ["Rejoin Rose", "Give back the brass key", "Go to the Nursery", "Go to the Gate Hall"]
  expect quarrel(first_palace, met, Turn { who: 1, move: :rejoin(0) }) == [
    "Rose holds the silver key, but Amber holds the brass key. "
      + "The palace lends a guest one key, and never two.",
  ]
  expect objectors(met, :brass_key) == ["Rose"]
}

test "each of four selves is offered each of the others, by the right name" {
  met = tell(crowded, four_meet)
  reunions = List.filled_by(4, who => {
    offers(crowded.palace, met, who).filter_map(offer => {
      if offer.turn.move is :rejoin(other) { some("{other} {offer.label}") } else { none }
    })
  })

  expect reunions == [
    ["1 Rejoin Jade", "2 Rejoin Rose", "3 Rejoin Iris"],
    ["0 Rejoin Amber", "2 Rejoin Rose", "3 Rejoin Iris"],
    ["0 Rejoin Amber", "1 Rejoin Jade", "3 Rejoin Iris"],
    ["0 Rejoin Amber", "1 Rejoin Jade", "2 Rejoin Rose"],
  ]
}

// The claims say nothing of a call that panics, and the page tells its buttons apart by their
// labels.
test "wherever a night goes, every allowed move is offered under a label of its own" (seed: u16) {
  var dice = random.new(seed)
  for chapter in chapters + [crowded] {
    palace = chapter.palace
    chronicle = tell(chapter, wander(palace, edit dice))
    for who in 0..chronicle.night.selves.size {
      found = offers(palace, chronicle, who)
      expect Set.of(found.map(offer => offer.label)).size == found.size
      for move in every_move(palace, chronicle.night) {
        if chronicle.night.refusal_of(palace, Turn { who, move }) is none {
          expect found.any(offer => offer.turn.move == move and offer.obstacle is none)
        }
      }
    }
  }
}
