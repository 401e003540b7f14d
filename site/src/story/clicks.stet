// What a click on a room means.
import ../rules/night { Night, Turn }
import ../rules/palace { Palace }
import ../rules/rooms { Room }
import ../rules/route { route }
import ./chronicle { Chronicle }
import ./offers { explain, label }

// `rooms` are those that the self enters, in order.
pub data Walk { who: Int, rooms: List<Room> }

pub fn Walk.turns(self) -> List<Turn> { @rooms.map(room => Turn { who: @who, move: :walk(room) }) }

// A walk is `too_far` if the wax won't cover all of it.
pub type Click = near(Turn) | far(Walk) | too_far(Walk)

pub fn Click.who(self) -> Int {
  match self {
    :near(turn) => turn.who
    :far(walk) | :too_far(walk) => walk.who
  }
}

// A room `is_out_of_sight` if there are selves in it, and all of their columns have slid off the
// screen. A click there is for bringing one up, so it sends nobody from afar.
pub fn click_on(
  palace: Palace,
  told: Chronicle,
  room: Room,
  is_out_of_sight: Bool = false,
) -> Click? {
  // A click takes one action whenever some self could take one for this room.
  claim if result is some(:near(turn)) {
    is_one_action_for(palace, told.night, room, turn)
  } else {
    every turn: Turn { not is_one_action_for(palace, told.night, room, turn) }
  }

  // Otherwise it's about the right self's route, and about nobody only if nobody has one.
  claim if result is some(:far(walk) | :too_far(walk)) {
    not is_out_of_sight and is_chosen(palace, told, room, walk)
  }

  claim if result is none and not told.night.is_over() and not is_out_of_sight {
    every guest in told.night.selves { route(palace, guest, room) is none }
  }

  // A walk is only held back for want of wax.
  claim if result is some(:too_far(walk)) { walk.rooms.size > told.night.wax }
  claim if result is some(:far(walk)) {
    walk.rooms.size <= told.night.wax and not told.night.is_over()
  }

  if told.night.is_over() { return none }
  if turn_for_room(palace, told, room) is some(turn) { return :near(turn) }
  if is_out_of_sight { return none }
  walk = try walk_to(palace, told, room)
  if walk.rooms.size <= told.night.wax { :far(walk) } else { :too_far(walk) }
}

pub fn tip(palace: Palace, told: Chronicle, click: Click) -> Text {
  match click {
    :near(turn) => label(palace, told, turn.move)
    :far(Walk { rooms, .. }) => {
      "{label(palace, told, :walk(rooms[rooms.size - 1]))} ({rooms.size} wax)"
    }
    :too_far(_) => explain(palace, :too_little_wax)
  }
}

spec fn is_one_action_for(palace: Palace, night: Night, room: Room, turn: Turn) -> Bool {
  night.refusal_of(palace, turn) is none and match turn.move {
    :walk(to) => to == room
    :step_both_ways => night.selves[turn.who].room == room
    else => false
  }
}

// One action: a walk from next door, or else stepping both ways at the room's mirror. If several
// selves could do it, it falls to the one who acted last.
fn turn_for_room(palace: Palace, told: Chronicle, room: Room) -> Turn? {
  claim if result is some(turn) {
    is_one_action_for(palace, told.night, room, turn)
  } else {
    every turn: Turn { not is_one_action_for(palace, told.night, room, turn) }
  }

  var possible = List.filled_by(told.night.selves.size, who => Turn { who, move: :walk(room) })
  for who, guest in told.night.selves {
    invariant every turn in possible {
      turn.move == :walk(room)
        or (turn.move == :step_both_ways
          and 0 <= turn.who < who
          and told.night.selves[turn.who].room == room)
    }

    invariant every i in 0..who {
      told.night.selves[i].room != room or possible.has(Turn { who: i, move: :step_both_ways })
    }

    if guest.room == room { possible.push(Turn { who, move: :step_both_ways }) }
  }

  prove every who in 0..told.night.selves.size {
    possible[who] == Turn { who, move: :walk(room) }
      and possible.has(Turn { who, move: :walk(room) })
  }

  possible.retain(turn => told.night.refusal_of(palace, turn) is none)
  possible.min_by(turn => turn.who != told.last_to_act)
}

// Whether this is the route of the self who acted last, or that self has none and this is the
// route of the nearest, and of those the leftmost.
spec fn is_chosen(palace: Palace, told: Chronicle, room: Room, walk: Walk) -> Bool {
  0 <= walk.who < told.night.selves.size
    and route(palace, told.night.selves[walk.who], room) == walk.rooms
    and (walk.who == told.last_to_act or every other, guest in told.night.selves {
      if route(palace, guest, room) is some(rooms) {
        other != told.last_to_act
          and (walk.rooms.size < rooms.size
            or (walk.rooms.size == rooms.size and walk.who <= other))
      }
    })
}

// It falls to the self who acted last, or else to the nearest, and of those the leftmost. The wax
// has no say in who goes.
fn walk_to(palace: Palace, told: Chronicle, room: Room) -> Walk? {
  claim if result is some(walk) {
    is_chosen(palace, told, room, walk)
  } else {
    every guest in told.night.selves { route(palace, guest, room) is none }
  }

  var nearest: Walk? = none
  for who, guest in told.night.selves {
    invariant if nearest is some(best) {
      0 <= best.who < who and route(palace, told.night.selves[best.who], room) == best.rooms
    }

    invariant every other in 0..who {
      if route(palace, told.night.selves[other], room) is some(way) {
        other != told.last_to_act
          and nearest is some(best)
          and (best.rooms.size < way.size or (best.rooms.size == way.size and best.who <= other))
      }
    }

    rooms = route(palace, guest, room) else continue
    if who == told.last_to_act { return Walk { who, rooms } }
    if nearest is some(best) and best.rooms.size <= rooms.size { continue }
    nearest = Walk { who, rooms }
  }

  nearest
}
