// The way that a self takes to a room, through doors and stairs alone.
import ./guest { Guest }
import ./palace { Palace }
import ./rooms { Room }

// The self that comes of walking into a room next door, unless it isn't allowed to.
pub fn through_door(palace: Palace, guest: Guest, to: Room) -> Guest? {
  palace.after_walk(guest, to) catch _ { none }
}

// The same, for each of these rooms in turn.
pub spec fn walked(palace: Palace, guest: Guest, rooms: [Room]) -> Guest? {
  last = rooms.last() else return guest
  through_door(palace, try walked(palace, guest, rooms[..rooms.size - 1]), last)
}

// A way as far as it's been followed, and the self at its end.
data Lead { rooms: List<Room>, walker: Guest }

// The rooms that this self enters on its shortest way to another, however much wax is left. Doors
// are tried in the order of the offers, so the higher one wins where two such ways part.
pub fn route(palace: Palace, guest: Guest, to: Room) -> List<Room>? {
  // The way leads to another room, and this self is allowed through each of its doors.
  claim if result is some(rooms) {
    guest.room != to and walked(palace, guest, rooms) is some(walker) and walker.room == to
  }

  var leads: List<Lead> = [Lead { rooms: [], walker: guest }]
  var followed = 0
  while followed < leads.size {
    invariant every known in leads {
      walked(palace, guest, known.rooms) is some(there) and identical(there, known.walker)
    }

    lead = copy leads[followed]
    for door in palace.doors {
      room = door.other_side(lead.walker.room) else continue
      if leads.any(known => known.walker.room == room) { continue }
      walker = through_door(palace, lead.walker, room) else continue
      rooms = lead.rooms + [room]
      if room == to { return rooms }
      leads.push(Lead { rooms, walker })
    }

    followed += 1
  }

  none
}
