// The palace as it stands for one night, and what a self can do in it alone. Each self walks in its
// own reflection of the palace, so nothing that one does changes what another finds.
import json { Json }
import ./guest { Guest }
import ./memories { Memory }
import ./refusal { Refusal }
import ./rooms { Room }
import ./ties { Tie }

pub type Side = left | right
pub Side is Json

// A mirror's two sides open on the rooms to its left and right, and there's no stepping back.
pub data Mirror { left: Room, right: Room }

// Floors are counted down from the roof.
pub data Place { room: Room, column: Int, floor: Int, scene: Text, mirror: Mirror? = none }

pub type Lock = open | hidden | needs(Tie)

// A lock only stops someone who's going from `outer` to `inner`.
pub data Door { outer: Room, inner: Room, lock: Lock = :open }

// Something to do in a room, such as taking a key, striking a bargain or undoing one.
pub data Deed {
  room: Room,
  label: Text,
  story: Text,
  needs: List<Tie> = [],
  recalls: List<Memory> = [],
  loses: Tie? = none,
  gains: Tie? = none,
  teaches: Memory? = none,
}

pub type Several = Int where it >= 2

pub data Palace {
  places: List<Place>,
  doors: List<Door>,
  deeds: List<Deed>,
  wax: Size,
  memories_needed: Several,
  brought: Tie? = none,
}

// Every night begins and ends in the same two rooms.
pub const first_room = Room.guest_room
pub const gate_room = Room.hall

pub fn Palace.place(self, room: Room) -> read Place? {
  @places.first_where(place => place.room == room)
}

pub fn Palace.mirror_in(self, room: Room) -> Mirror? {
  // The claims about mirrors rely on this, and would all hold if it never found one.
  claim if every place in @places { place.room != room } {
    result is none
  } else {
    any place in @places { place.room == room and place.mirror == result }
  }

  try @place(room)?.mirror
}

pub type Heading = left | right | up | down

pub fn Palace.heading(self, from: Room, to: Room) -> Heading {
  (some(start), some(end)) = (@place(from), @place(to)) else panic("a door leads out of the palace")
  if end.floor != start.floor {
    return if end.floor < start.floor { :up } else { :down }
  }

  if end.column < start.column { :left } else { :right }
}

pub fn Mirror.beyond(self, side: Side) -> Room {
  match side {
    :left => @left
    :right => @right
  }
}

// The memories that can be found tonight.
pub fn Palace.memories(self) -> List<Memory> { @deeds.filter_map(deed => deed.teaches) }

pub fn Door.other_side(self, room: Room) -> Room? {
  if room == @outer { @inner } else if room == @inner { @outer } else { none }
}

pub fn Palace.after_walk(self, guest: Guest, to: Room) -> Guest {
  claim if succeeds { result.room == to and result.ties == guest.ties }
  claim if succeeds { result.memories == guest.memories }

  door = @doors.first_where(door => door.other_side(guest.room) == to) else fail Refusal.impossible
  var walker = guest
  match door.lock {
    :hidden if to == door.outer => walker.note_way(door.inner)
    :hidden if not guest.ways.has(to) => fail Refusal.door_is_hidden
    :needs(tie) if to == door.inner and not guest.ties.has(tie) => fail Refusal.lacks(tie)
    else => {}
  }

  walker.enter(to)
  walker
}

pub fn Palace.after_step(self, guest: Guest, side: Side) -> Guest {
  mirror = @mirror_in(guest.room) else fail Refusal.impossible
  var stepper = guest
  stepper.enter(mirror.beyond(side))
  stepper
}

// Whether the deed is in this self's room, and would change anything for it.
pub fn Deed.concerns(self, guest: Guest) -> Bool {
  if @room != guest.room { return false }
  if @teaches is some(memory) and not guest.memories.has(memory) { return true }
  if @loses is some(tie) and not guest.ties.has(tie) { return false }
  if @gains is some(tie) { not guest.ties.has(tie) } else { @loses is not none }
}

pub fn Deed.done_by(self, guest: Guest) -> Guest {
  // Undoing a bargain never takes back what was learned by it.
  claim if succeeds {
    every memory: Memory {
      result.memories.has(memory) == (guest.memories.has(memory) or @teaches == memory)
    }
  }

  if not @concerns(guest) { fail Refusal.impossible }
  if @needs.first_where(tie => not guest.ties.has(tie)) is some(tie) { fail Refusal.lacks(tie) }
  if @recalls.first_where(memory => not guest.memories.has(memory)) is some(memory) {
    fail Refusal.does_not_know(memory)
  }

  var doer = guest
  if @loses is some(tie) {
    if not guest.ties.has(tie) { fail Refusal.lacks(tie) }
    doer.give_up(tie)
  }

  if @gains is some(tie) { doer.take_on(tie) }
  if @teaches is some(memory) { doer.remember(memory) }
  doer
}
