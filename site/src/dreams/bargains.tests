import ../rules/ties { Matter, contradicts }

test "the two bargains of a quarrel contradict, and the story's seven quarrels are all here" {
  expect quarrels.all(((one, other)) => contradicts(one.tie, other.tie))
  expect Set.of(quarrels.map(((one, _)) => one.tie.matter)).size == Matter.all.size
}

test "a thing is said to lie somewhere, and a promise is made to someone" {
  for bargain in quarrels.flat_map(((one, other)) => [one, other]) {
    expect bargain.clue.contains("PERCH") == (bargain.host is none)
    expect bargain.tie.kind == :belonging or bargain.host is not none
  }
}
