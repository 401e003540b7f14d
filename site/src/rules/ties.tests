// The proofs take the table as given, so its quarrels are written out here from the story.
test "these ties contradict each other, and no others do" {
  var pairs = List<Text>()
  for at, one in Tie.all {
    for other in Tie.all[at + 1..] {
      if contradicts(one, other) { pairs.push("{one.name} {other.name}") }
    }
  }

  expect pairs == [
    "brass_key silver_key",
    "lady_dance captain_dance",
    "iron_key no_iron",
    "coin paid_sibyl",
    "coin paid_puppeteer",
    "coin paid_ferry",
    "paid_sibyl paid_puppeteer",
    "paid_sibyl paid_ferry",
    "paid_puppeteer paid_ferry",
    "veil sun_mask",
    "veil moon_mask",
    "nightingale silence",
    "sun_mask moon_mask",
    "stay go_home",
    "stay her_choice",
    "go_home her_choice",
  ]
}

test "a refusal can't mistake one tie for another" {
  expect Set.of(Tie.all.map(tie => tie.account)).size == Tie.all.size
  expect Set.of(Tie.all.map(tie => tie.label)).size == Tie.all.size
}
