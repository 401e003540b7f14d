import random
import ../helpers/crowd { crowded, four_meet }
import ../helpers/random_play { wander }
import ../helpers/turns { told_after }
import ../nights/nights { chapters }

fn scenes(column: Column) -> List<Room> {
  column.lines.filter_map(line => if line.topic is :scene(room) { some(room) } else { none })
}

test "each half keeps the story so far, and goes on with its own" {
  columns = told_after([(0, :step_both_ways), (1, :walk(:pantry))]).columns
  expect columns.map(column => column.voice) == [:amber, :rose]
  expect columns.map(scenes) == [[:guest_room, :nursery], [:guest_room, :library, :pantry]]
}

test "a merged column has both stories, and the shared beginning once" {
  columns = told_after([
    (0, :step_both_ways),
    (1, :walk(:pantry)),
    (0, :walk(:cloakroom)),
    (0, :walk(:hall)),
    (0, :walk(:pantry)),
    (1, :rejoin(0)),
  ]).columns
  expect columns.map(column => column.voice) == [:amber]
  expect scenes(columns[0])
    == [:guest_room, :nursery, :cloakroom, :hall, :pantry, :library, :pantry]
  expect (columns[0].lines.last()?.text else "").starts_with("Amber and Rose reach for the same")
}

test "a room is described once" {
  column = told_after([(0, :step(:left)), (0, :walk(:cloakroom)), (0, :walk(:nursery))]).columns[0]
  expect scenes(column) == [:guest_room, :nursery, :cloakroom]
  expect column.lines.last()?.text == "The Nursery again."
}

test "the telling stops at a turn that couldn't have happened" {
  chronicle = told_after([(0, :step(:left)), (0, :leave), (0, :walk(:cloakroom))])
  expect chronicle.turns.size == 1 and chronicle.night.wax == 19
}

fn names(turns: [Turn]) -> List<Voice> { tell(crowded, turns).columns.map(column => column.voice) }

test "a merged self keeps the earlier name, and the other is given out again" {
  expect names(four_meet) == [:amber, :jade, :rose, :iris]
  expect names(four_meet + [Turn { who: 3, move: :rejoin(0) }]) == [:amber, :jade, :rose]
  expect names(four_meet + [Turn { who: 1, move: :rejoin(2) }]) == [:amber, :jade, :iris]
  again = [Turn { who: 1, move: :rejoin(0) }, Turn { who: 1, move: :step_both_ways }]
  expect names(four_meet[..2] + again) == [:amber, :rose, :jade]
}

test "wherever a night goes, a column tells of its own self's room and memories" (seed: u16) {
  var dice = random.new(seed)
  for chapter in chapters + [crowded] {
    chronicle = tell(chapter, wander(chapter.palace, edit dice))
    for who, guest in chronicle.night.selves {
      column = chronicle.columns[who]
      expect column.has_seen(guest.room) and column.trail.last() == guest.room
      for memory in Memory.all {
        expect column.lines.any(line => line.topic == :memory(memory)) == guest.memories.has(memory)
      }

      // The page tells a column's lines apart by these.
      expect Set.of(column.lines.map(line => line.id)).size == column.lines.size
    }
  }
}
