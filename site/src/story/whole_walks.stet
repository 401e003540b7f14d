// What a click on a far room does to the night, from the click to the telling of the turns that
// it adds.
import ../nights/chapter { Chapter }
import ../rules/night { Night, Turn, can_act }
import ../rules/palace { Palace }
import ../rules/refusal { Refusal }
import ../rules/rooms { Room }
import ../rules/route { through_door, walked }
import ./chronicle { played, tell }
import ./clicks { Walk, click_on }

// The night that comes of one self's walking into each of these rooms, an action at a time.
spec fn door_by_door(night: Night, palace: Palace, who: Int, rooms: [Room]) -> Night fails Refusal {
  last = rooms.last() else return night
  door_by_door(night, palace, who, rooms[..rooms.size - 1])
    .after(palace, Turn { who, move: :walk(last) })
}

// `turns` are what the page saves after a click on a far room.
pub proof fn a_far_click_is_its_doors(
  chapter: Chapter,
  before: [Turn],
  room: Room,
  walk: Walk,
  turns: [Turn],
) {
  require click_on(chapter.palace, tell(chapter, before), room) == :far(walk)
  require turns == tell(chapter, before).turns + walk.turns()

  // These only leave out a telling that panics or runs out of memory.
  require tell(chapter, turns) returns _
  require every turn in turns {
    tell(chapter, turns).night.refusal_of(chapter.palace, turn) returns _
  }

  spec (was, now) = (tell(chapter, before).night, tell(chapter, turns).night)

  // The walk is taken whole, and leaves the night just as taking its doors one by one would.
  claim tell(chapter, turns).turns == turns
  claim door_by_door(was, chapter.palace, walk.who, walk.rooms) returns next
    and identical(now, next)

  // The self arrives for one wax a door. Nobody else changes, nobody divides, merges or leaves, and
  // nothing is gained, lost, promised or remembered on the way.
  claim now.selves[walk.who].room == room and now.wax == was.wax - walk.rooms.size
  claim now.selves.size == was.selves.size and not now.has_left
  claim every other in 0..was.selves.size {
    other == walk.who or now.selves[other] == was.selves[other]
  }

  claim now.selves[walk.who].ties == was.selves[walk.who].ties
    and now.selves[walk.who].memories == was.selves[walk.who].memories

  spec told = tell(chapter, before)
  doors_are_taken(was, chapter.palace, walk.who, walk.rooms)
  doors_are_played(chapter.palace, told.turns, walk.who, walk.rooms, turns)
  all_are_told(chapter, turns)
}

proof fn doors_are_taken(night: Night, palace: Palace, who: Int, rooms: [Room]) {
  require can_act(night, who) and rooms.size <= night.wax
  require walked(palace, night.selves[who], rooms) is not none
  claim door_by_door(night, palace, who, rooms) returns next
    and next.wax == night.wax - rooms.size
    and not next.has_left
    and next.selves.size == night.selves.size
    and walked(palace, night.selves[who], rooms) is some(walker)
    and identical(next.selves[who], walker)
    and next.selves[who].ties == night.selves[who].ties
    and next.selves[who].memories == night.selves[who].memories
    and every other in 0..night.selves.size {
      other == who or next.selves[other] == night.selves[other]
    }

  if rooms.size > 0 {
    spec (earlier, last) = (rooms[..rooms.size - 1], rooms[rooms.size - 1])
    doors_are_taken(night, palace, who, earlier)
    a_door_is_taken(door_by_door(night, palace, who, earlier), palace, who, last)
  }
}

proof fn a_door_is_taken(night: Night, palace: Palace, who: Int, room: Room) {
  require can_act(night, who) and through_door(palace, night.selves[who], room) is not none
  claim night.after(palace, Turn { who, move: :walk(room) }) returns _
  claim night.after(palace, Turn { who, move: :walk(room) }) returns next
    and next.wax == night.wax - 1
    and not next.has_left
    and next.selves.size == night.selves.size
    and through_door(palace, night.selves[who], room) is some(walker)
    and identical(next.selves[who], walker)
    and walker.ties == night.selves[who].ties
    and walker.memories == night.selves[who].memories
    and every other in 0..night.selves.size {
      other == who or next.selves[other] == night.selves[other]
    }
}

proof fn doors_are_played(palace: Palace, start: [Turn], who: Int, rooms: [Room], turns: [Turn]) {
  require turns.size == start.size + rooms.size and turns[..start.size] == start
  require every at, room in rooms { turns[start.size + at] == Turn { who, move: :walk(room) } }
  require played(palace, start) returns night and door_by_door(night, palace, who, rooms) succeeds
  claim played(palace, turns) returns next
    and identical(next, door_by_door(played(palace, start), palace, who, rooms))

  if rooms.size > 0 {
    doors_are_played(palace, start, who, rooms[..rooms.size - 1], turns[..turns.size - 1])
  }
}

proof fn all_are_told(chapter: Chapter, turns: [Turn]) {
  require played(chapter.palace, turns) succeeds and tell(chapter, turns) returns _
  require every turn in turns {
    tell(chapter, turns).night.refusal_of(chapter.palace, turn) returns _
  }

  claim tell(chapter, turns).turns == turns

  spec count = tell(chapter, turns).turns.size
  if count < turns.size { any_start_is_played(chapter.palace, turns, count + 1) }
}

proof fn any_start_is_played(palace: Palace, turns: [Turn], count: Int) {
  require played(palace, turns) succeeds and 0 <= count <= turns.size
  claim played(palace, turns[..count]) succeeds

  if count < turns.size { any_start_is_played(palace, turns[..turns.size - 1], count) }
}
