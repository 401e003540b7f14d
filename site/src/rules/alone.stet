// What a step, a walk and a deed do to the self who takes them, and just when each is allowed. All
// of it is said of the whole night, so that it covers the code between a turn and the palace too.
import ./guest { Guest }
import ./memories { Memory }
import ./night { Night, Turn, can_act }
import ./palace { Deed, Door, Palace, Side }
import ./rooms { Room }
import ./ties { Tie, contradicts }

// Any self can step one way at any mirror. It comes out on that side with all that it had, and
// nothing more.
pub proof fn a_step_changes_only_the_room(night: Night, palace: Palace, who: Int, side: Side) {
  require can_act(night, who)

  spec (was, turn) = (night.selves[who], Turn { who, move: :step(side) })
  claim (night.after(palace, turn) succeeds) == (palace.mirror_in(was.room) is not none)
  claim if night.after(palace, turn) returns next {
    palace.mirror_in(was.room) is some(mirror)
      and next.selves[who].room == (if side == :left { mirror.left } else { mirror.right })
      and next.selves[who].ties == was.ties
      and next.selves[who].memories == was.memories
      and next.selves[who].ways == was.ways
  }
}

spec fn joins(door: Door, one: Room, other: Room) -> Bool {
  (door.outer == one and door.inner == other) or (door.inner == one and door.outer == other)
}

spec fn lets_in(door: Door, guest: Guest) -> Bool {
  match door.lock {
    :open => true
    :hidden => guest.ways.has(door.inner)
    :needs(tie) => guest.ties.has(tie)
  }
}

// Nobody walks through a wall, and a walk changes nothing that a self holds, owes or remembers.
pub proof fn a_walk_needs_a_door(night: Night, palace: Palace, who: Int, to: Room) {
  require can_act(night, who)

  spec was = night.selves[who]
  claim if night.after(palace, Turn { who, move: :walk(to) }) returns next {
    (any door in palace.doors { joins(door, was.room, to) })
      and next.selves[who].room == to
      and next.selves[who].ties == was.ties
      and next.selves[who].memories == was.memories
  }
}

// Where one door joins two rooms, anyone may go out by it, and its lock says who may go in. The
// only way that a walk teaches is back into the room that it leaves by a hidden stair.
pub proof fn a_lock_works_one_way(night: Night, palace: Palace, who: Int, to: Room, door: Door) {
  require can_act(night, who) and to != night.selves[who].room
  require palace.doors.has(door) and joins(door, night.selves[who].room, to)
  require every other in palace.doors { other == door or not joins(other, door.outer, door.inner) }

  spec (was, turn) = (night.selves[who], Turn { who, move: :walk(to) })
  spec comes_down = door.lock == :hidden and to == door.outer
  claim (night.after(palace, turn) succeeds) == (to == door.outer or lets_in(door, was))
  claim if night.after(palace, turn) returns next {
    every room: Room {
      next.selves[who].ways.has(room) == (was.ways.has(room) or (comes_down and room == was.room))
    }
  }
}

// A deed changes just the belongings, promises and memory that it names. So undoing a bargain never
// takes back what was learned by it.
pub proof fn a_deed_changes_what_it_names(night: Night, palace: Palace, who: Int, number: Int) {
  require can_act(night, who)

  spec was = night.selves[who]
  claim if night.after(palace, Turn { who, move: :perform(number) }) returns next {
    palace.deeds.get(number) is some(deed)
      and next.selves[who].room == was.room
      and next.selves[who].ways == was.ways
      and (every tie: Tie {
        next.selves[who].ties.has(tie)
          == (deed.gains == tie or (was.ties.has(tie) and deed.loses != tie))
      })
      and (every memory: Memory {
        next.selves[who].memories.has(memory)
          == (deed.teaches == memory or was.memories.has(memory))
      })
  }
}

spec fn has_the_means(guest: Guest, deed: Deed) -> Bool {
  (every tie in deed.needs { guest.ties.has(tie) })
    and (every memory in deed.recalls { guest.memories.has(memory) })
    and (if deed.loses is some(tie) { guest.ties.has(tie) })
}

spec fn is_free_to(guest: Guest, deed: Deed) -> Bool {
  if deed.gains is some(gained) {
    every held in guest.ties { deed.loses == held or not contradicts(held, gained) }
  } else {
    true
  }
}

spec fn is_news_to(guest: Guest, deed: Deed) -> Bool {
  (deed.teaches is some(memory) and not guest.memories.has(memory))
    or (deed.gains is some(tie) and not guest.ties.has(tie))
    or (deed.gains is none and deed.loses is not none)
}

// A self can do a deed if it's in the room, has what the deed asks for, wouldn't contradict itself
// and hasn't done it already, and only then.
pub proof fn a_deed_asks_what_it_names(night: Night, palace: Palace, who: Int, number: Int) {
  require can_act(night, who) and 0 <= number < palace.deeds.size

  spec (guest, deed) = (night.selves[who], palace.deeds[number])
  claim (night.after(palace, Turn { who, move: :perform(number) }) succeeds)
    == (guest.room == deed.room
      and has_the_means(guest, deed)
      and is_free_to(guest, deed)
      and is_news_to(guest, deed))
}
