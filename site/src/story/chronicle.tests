import ../nights/two_keys
import ../rules/night { Move }

fn told(turns: [(Int, Move)]) -> Chronicle {
  tell(two_keys.night, turns.map(((who, move)) => Turn { who, move }))
}

fn scenes(column: Column) -> List<Room> {
  column.lines.filter_map(line => if line.topic is :scene(room) { some(room) } else { none })
}

test "each half keeps the story so far, and goes on with its own" {
  columns = told([(0, :step_both_ways), (1, :walk(:pantry))]).columns
  expect columns.map(column => column.voice) == [:amber, :rose]
  expect columns.map(scenes) == [[:guest_room, :nursery], [:guest_room, :library, :pantry]]
}

test "a merged column has both stories, and the shared beginning once" {
  columns = told([
    (0, :step_both_ways),
    (1, :walk(:pantry)),
    (0, :walk(:cloakroom)),
    (0, :walk(:hall)),
    (0, :walk(:pantry)),
    (1, :rejoin(0)),
  ]).columns
  expect columns.map(column => column.voice) == [:amber]
  expect scenes(columns[0])
    == [:guest_room, :nursery, :cloakroom, :hall, :pantry, :library, :pantry]
  expect (columns[0].lines.last()?.text else "").starts_with("Amber and Rose reach for the same")
}

test "a room is described once" {
  column = told([(0, :step(:left)), (0, :walk(:cloakroom)), (0, :walk(:nursery))]).columns[0]
  expect scenes(column) == [:guest_room, :nursery, :cloakroom]
  expect column.lines.last()?.text == "The Nursery again."
}

test "the telling stops at a turn that couldn't have happened" {
  chronicle = told([(0, :step(:left)), (0, :leave), (0, :walk(:cloakroom))])
  expect chronicle.turns.size == 1 and chronicle.night.wax == 19
}
