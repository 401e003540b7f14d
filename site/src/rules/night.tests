import ../helpers/turns { turns_of }
import ../nights/two_keys

fn played(moves: [(Int, Move)], wax: Size = 20) -> Night {
  palace = Palace { ..two_keys.night.palace, wax }
  var night = Night(palace)
  for turn in turns_of(moves) { night.act(palace, turn) }
  night
}

// Each self borrows a key, uses it and walks down to the hall, which takes ten wax.
const to_the_meeting: List<(Int, Move)> = [
  (0, :step_both_ways),
  (0, :perform(0)),
  (1, :perform(4)),
  (0, :perform(1)),
  (1, :perform(5)),
  (0, :walk(:cloakroom)),
  (1, :walk(:pantry)),
  (0, :walk(:hall)),
  (1, :walk(:hall)),
]

const to_the_gate: List<(Int, Move)> = to_the_meeting
  + [(0, :walk(:cloakroom)), (0, :perform(3)), (0, :walk(:hall)), (1, :rejoin(0)), (0, :leave)]

test "both selves burn the same candle" {
  expect played([(0, :step_both_ways)]).wax == 18
  expect played(to_the_meeting).wax == 10
}

test "two keys keep two selves apart, and the gate won't let two out" {
  expect played(to_the_meeting + [(1, :rejoin(0))]) fails Refusal.conflicts([
    Conflict { mine: :silver_key, theirs: :brass_key },
  ])
  expect played(to_the_meeting + [(0, :leave)]) fails Refusal.still_divided
}

test "once a key is given back, one person leaves with both memories" {
  night = played(to_the_gate)
  expect night.has_left and night.wax == 5
  expect night.selves.map(guest => guest.memories.keys().sorted_by(it => it.name))
    == [[:diary, :lullaby]]
  expect played(to_the_gate + [(0, :walk(:pantry))]) fails Refusal.night_is_over
}

test "the last of the wax is enough to leave by, but one less is not" {
  expect played(to_the_gate, wax: 15).has_left
  expect played(to_the_gate, wax: 14) fails Refusal.night_is_over
}

test "a night is at a dead end once its candle is out, unless the guest left by the last of it" {
  palace = two_keys.night.palace
  expect played(to_the_meeting, wax: 10).is_dead_end(palace)
  expect not played(to_the_meeting, wax: 11).is_dead_end(palace)
  expect not played(to_the_gate, wax: 15).is_dead_end(palace)
}

test "selves who are shut in are at a dead end only if they can't rejoin either" {
  palace = two_keys.night.palace
  shut_in = Palace { ..palace, doors: [] }
  expect played(to_the_meeting).is_dead_end(shut_in)
  expect not played(to_the_gate[..12]).is_dead_end(shut_in)
}

test "one wax pays for a step, but not for two" {
  expect played([(0, :step(:right))], wax: 1).selves[0].room == :library
  expect played([(0, :step_both_ways)], wax: 1) fails Refusal.too_little_wax
}

test "a guest who went only one way hasn't enough to leave with" {
  expect played([
    (0, :step(:left)),
    (0, :perform(0)),
    (0, :perform(1)),
    (0, :walk(:cloakroom)),
    (0, :walk(:hall)),
    (0, :leave),
  ]) fails Refusal.too_few_memories
}

test "a turn that makes no sense is refused" {
  expect played([(1, :step_both_ways)]) fails Refusal.impossible
  expect played([(0, :perform(-1))]) fails Refusal.impossible
  expect played([(0, :rejoin(0))]) fails Refusal.impossible
  expect played([(0, :rejoin(-1))]) fails Refusal.impossible
  expect played([(0, :leave)]) fails Refusal.impossible
  expect played([(0, :step(:left)), (0, :step_both_ways)]) fails Refusal.impossible
}
