// The way that a self takes to a room, through doors and stairs alone.
import ./guest { Guest }
import ./palace { Palace }
import ./refusal { Refusal }
import ./rooms { Room }

// The self that comes of walking into each of these rooms in turn.
pub spec fn walked(palace: Palace, guest: Guest, rooms: [Room]) -> Guest fails Refusal {
  last = rooms.last() else return guest
  palace.after_walk(walked(palace, guest, rooms[..rooms.size - 1]), last)
}

// A way as far as it's been followed, and the self at its end.
data Lead { rooms: List<Room>, walker: Guest }

// The rooms that this self enters on its shortest way to another, however much wax is left. Doors
// are tried in the order of the offers, so the higher one wins where two such ways part.
pub fn route(palace: Palace, guest: Guest, to: Room) -> List<Room>? {
  // The way leads to another room, and this self is allowed through each of its doors.
  claim if result is some(rooms) {
    guest.room != to and walked(palace, guest, rooms) returns walker and walker.room == to
  }

  var leads: List<Lead> = [Lead { rooms: [], walker: guest }]
  var followed = 0
  while followed < leads.size {
    lead = copy leads[followed]
    for door in palace.doors {
      room = door.other_side(lead.walker.room) else continue
      if leads.any(known => known.walker.room == room) { continue }
      walker = palace.after_walk(lead.walker, room) catch _ { continue }
      rooms = lead.rooms + [room]
      if room == to { return rooms }
      leads.push(Lead { rooms, walker })
    }

    followed += 1
  }

  none
}
