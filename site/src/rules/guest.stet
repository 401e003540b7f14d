// One of the guest's selves, and how two of them become one again.
import ./memories { Memory }
import ./refusal { Refusal }
import ./rooms { Room }
import ./ties { Conflict, Tie, conflicts, contradicts }

pub type Guest {
  pub readonly room: Room,
  pub readonly ties: Set<Tie> = Set(),
  pub readonly memories: Set<Memory> = Set(),
  // These are the rooms whose hidden doors this self has come out of, and so can find again.
  pub readonly ways: Set<Room> = Set(),
}
  // No self is ever at odds with itself, however it came by its ties.
  claim every one in @ties {
    every other in @ties { not contradicts(one, other) }
  }

pub fn Guest.new(room: Room) -> Guest { Guest { room } }

pub fn Guest.enter(edit self, room: Room) { @room = room }

pub fn Guest.remember(edit self, memory: Memory) { @memories.add(memory) }

pub fn Guest.note_way(edit self, room: Room) { @ways.add(room) }

pub fn Guest.give_up(edit self, tie: Tie) { @ties.swap_remove(tie) }

// Fails if the new tie contradicts one that this self already has.
pub fn Guest.take_on(edit self, tie: Tie) {
  claim fails == any held in old @ties { contradicts(held, tie) }
  claim if fails { identical(self, old self) } else { @ties.has(tie) }
  claim every other: Tie { other == tie or @ties.has(other) == (old @ties).has(other) }
  claim @room == old @room and @memories == old @memories and @ways == old @ways

  for held in @ties {
    if contradicts(held, tie) {
      fail Refusal.already_bound(Conflict { mine: held, theirs: tie })
    }
  }

  @ties.add(tie)
}

pub spec fn agree(one: Guest, other: Guest) -> Bool {
  every mine in one.ties {
    every theirs in other.ties { not contradicts(mine, theirs) }
  }
}

// Whether `whole` knows and holds exactly what the two did between them.
pub spec fn is_union(whole: Guest, one: Guest, other: Guest) -> Bool {
  (every memory: Memory {
    whole.memories.has(memory) == (one.memories.has(memory) or other.memories.has(memory))
  })
    and (every room: Room {
      whole.ways.has(room) == (one.ways.has(room) or other.ways.has(room))
    })
    and (every tie: Tie {
      whole.ties.has(tie) == (one.ties.has(tie) or other.ties.has(tie))
    })
}

pub fn merge(one: Guest, other: Guest) -> Guest {
  claim succeeds == (one.room == other.room and agree(one, other))
  claim if succeeds { result.room == one.room and is_union(result, one, other) }

  if one.room != other.room { fail Refusal.apart }
  found = conflicts(one.ties, other.ties)
  if not found.is_empty() { fail Refusal.conflicts(found) }

  Guest {
    room: one.room,
    ties: one.ties.union(other.ties),
    memories: one.memories.union(other.memories),
    ways: one.ways.union(other.ways),
  }
}
