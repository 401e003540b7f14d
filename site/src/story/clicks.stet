// What a click on a room means.
import ../rules/night { Turn }
import ../rules/palace { Palace }
import ../rules/rooms { Room }
import ../rules/route { route }
import ./chronicle { Chronicle }
import ./offers { explain, label }

// `rooms` are those that the self enters, in order.
pub data Walk { who: Int, rooms: List<Room> }

pub fn Walk.turns(self) -> List<Turn> { @rooms.map(room => Turn { who: @who, move: :walk(room) }) }

// A walk is `too_far` if the wax won't cover all of it.
pub type Click = near(Turn) | far(Walk) | too_far(Walk)

pub fn Click.who(self) -> Int {
  match self {
    :near(turn) => turn.who
    :far(walk) | :too_far(walk) => walk.who
  }
}

// A room `is_out_of_sight` if there are selves in it, and all of their columns have slid off the
// screen. A click there is for bringing one up, so it sends nobody from afar.
pub fn click_on(
  palace: Palace,
  told: Chronicle,
  room: Room,
  is_out_of_sight: Bool = false,
) -> Click? {
  if told.night.is_over() { return none }
  if turn_for_room(palace, told, room) is some(turn) { return :near(turn) }
  if is_out_of_sight { return none }
  walk = try walk_to(palace, told, room)
  if walk.rooms.size <= told.night.wax { :far(walk) } else { :too_far(walk) }
}

pub fn tip(palace: Palace, told: Chronicle, click: Click) -> Text {
  match click {
    :near(turn) => label(palace, told, turn.move)
    :far(Walk { rooms, .. }) => {
      "{label(palace, told, :walk(rooms[rooms.size - 1]))} ({rooms.size} wax)"
    }
    :too_far(_) => explain(palace, :too_little_wax)
  }
}

// One action: a walk from next door, or else stepping both ways at the room's mirror. If several
// selves could do it, it falls to the one who acted last.
fn turn_for_room(palace: Palace, told: Chronicle, room: Room) -> Turn? {
  var possible = List<Turn>()
  for who in 0..told.night.selves.size { possible.push(Turn { who, move: :walk(room) }) }
  for who, guest in told.night.selves {
    if guest.room == room { possible.push(Turn { who, move: :step_both_ways }) }
  }

  possible.retain(turn => told.night.refusal_of(palace, turn) is none)
  possible.min_by(turn => turn.who != told.last_to_act)
}

// It falls to the self who acted last, or else to the nearest, and of those the leftmost. The wax
// has no say in who goes.
fn walk_to(palace: Palace, told: Chronicle, room: Room) -> Walk? {
  var nearest: Walk? = none
  for who, guest in told.night.selves {
    rooms = route(palace, guest, room) else continue
    if who == told.last_to_act { return Walk { who, rooms } }
    if nearest is some(best) and best.rooms.size <= rooms.size { continue }
    nearest = Walk { who, rooms }
  }

  nearest
}
