fn holding(held: [Tie]) -> Guest {
  var guest = Guest(:hall)
  for tie in held { guest.take_on(tie) }
  guest
}

test "a merged self has what either had, and a shared thing only once" {
  var one = holding([:brass_key, :iron_key]), other = holding([:brass_key, :lady_dance])
  one.remember(:lullaby)
  other.remember(:diary)
  other.note_way(:library)
  whole = merge(one, other)
  expect whole.ties.keys() == [:brass_key, :iron_key, :lady_dance]
  expect whole.memories.keys() == [:lullaby, :diary]
  expect whole.ways.keys() == [:library]
}

test "a refusal names every conflict, between belongings, promises or one of each" {
  one = holding([:brass_key, :lady_dance, :iron_key])
  other = holding([:no_iron, :captain_dance, :silver_key])
  expect merge(one, other) fails Refusal.conflicts([
    Conflict { mine: :brass_key, theirs: :silver_key },
    Conflict { mine: :lady_dance, theirs: :captain_dance },
    Conflict { mine: :iron_key, theirs: :no_iron },
  ])
}

test "selves in different rooms can't merge" {
  expect merge(Guest(:hall), Guest(:pantry)) fails Refusal.apart
}

test "one self can't make two promises that contradict" {
  var guest = holding([:lady_dance])
  expect guest.take_on(:captain_dance) fails Refusal.already_bound(Conflict {
    mine: :lady_dance,
    theirs: :captain_dance,
  })

  guest.give_up(:lady_dance)
  guest.take_on(:captain_dance)
  expect guest.ties.keys() == [:captain_dance]
}
