import ../nights/two_keys
import ./chronicle { tell }

const first_palace = two_keys.night.palace

fn told(turns: [(Int, Move)]) -> Chronicle {
  tell(two_keys.night, turns.map(((who, move)) => Turn { who, move }))
}

fn offered(chronicle: Chronicle, who: Int) -> List<Text> {
  offers(first_palace, chronicle, who).map(offer => {
    if offer.obstacle is some(why) { "{offer.label}: {why}" } else { offer.label }
  })
}

test "a mirror can be passed in three ways" {
  expect offered(told([]), 0) == ["Step both ways", "Step left", "Step right"]
}

test "a deed that can't be done yet says what it needs" {
  expect offered(told([(0, :step_both_ways)]), 0) == [
    "Borrow the brass key",
    "Wind the music box: Only for one who holds the brass key.",
    "Go to the Cloakroom",
  ]
}

test "two selves with a key each may try to rejoin, and each hears the conflict from its own side" {
  met = told([
    (0, :step_both_ways),
    (0, :perform(0)),
    (1, :perform(4)),
    (0, :walk(:cloakroom)),
    (1, :walk(:pantry)),
    (1, :walk(:hall)),
    (1, :walk(:cloakroom)),
  ])

  // Rose has never been in the nursery, and so can't see its stair.
  expect offered(met, 1) == ["Rejoin Amber", "Go to the Gate Hall"]
  expect offered(met, 0)
    == ["Rejoin Rose", "Give back the brass key", "Go to the Nursery", "Go to the Gate Hall"]
  expect quarrel(first_palace, met, Turn { who: 1, move: :rejoin(0) }) == [
    "Rose holds the silver key, but Amber holds the brass key. "
      + "The palace lends a guest one key, and never two.",
  ]
  expect objectors(met, :brass_key) == ["Rose"]
}
