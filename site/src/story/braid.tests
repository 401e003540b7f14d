import ../helpers/turns { turns_of }
import ../nights/two_keys
import ../rules/night { Move }

test "a strand forks at the mirror, runs on while the other self acts, and closes again" {
  moves: List<(Int, Move)> = [
    (0, :step_both_ways),
    (1, :perform(4)),
    (1, :perform(5)),
    (1, :walk(:pantry)),
    (1, :walk(:hall)),
    (1, :walk(:cloakroom)),
    (0, :walk(:cloakroom)),
    (1, :rejoin(0)),
  ]

  stretches = braid(two_keys.night, turns_of(moves)).map(
    it => "{it.voice.name} {it.from.lane} to {it.to.lane} at {it.to.wax_burned}: {it.bead.name}"
  )
  expect stretches.size == 16
  expect stretches[..2] == ["amber 0 to -0.5 at 2: action", "rose 0 to 0.5 at 2: action"]
  expect stretches[4..6] == ["amber -0.5 to -0.5 at 4: nothing", "rose 0.5 to 0.5 at 4: memory"]
  expect stretches[14..] == ["amber -0.5 to 0 at 9: nothing", "rose 0.5 to 0 at 9: action"]
}

test "the strands of selves who only watch move over, and don't cross" {
  expect [0, 1, 2].map(who => heirs(Turn { who: 1, move: :step_both_ways }, who))
    == [[0], [1, 2], [3]]
  expect [0, 1, 2, 3].map(who => heirs(Turn { who: 2, move: :rejoin(1) }, who))
    == [[0], [1], [1], [2]]
}
