// What a palace has to be, to count as a dream. The page never asks: the sieve in slow/ chose the
// year's seeds by this, and the tests hold every dream to it.
import ../nights/chapter { Chapter }
import ../rules/memories { Memory }
import ../rules/night { Night }
import ../rules/palace { Door, Palace, Place }
import ../rules/rooms { Room }
import ../search/errands { Atlas }
import ../search/way_out { best_way_out }

pub type Flaw =
  | wrong_size
  | room_out_of_reach
  | memory_out_of_reach
  | one_self_is_enough
  | wrong_least_wax
  | needless_mirror
  | nothing_given_up

// The least wax on which every memory can be carried out, if the candle has that much.
pub fn least_wax(palace: Palace) -> Int? {
  way = try best_way_out(palace, Night(palace))
  if way.memories < palace.memories().size { return none }
  way.turns.sum(turn => turn.move.cost())
}

pub fn flaw_in(dream: Chapter) -> Flaw? {
  if flaw_for_one(dream.palace) is some(flaw) { return flaw }
  if shortcut_in(dream.palace) is some(flaw) { return flaw }
  if least_wax(dream.palace) == dream.least_wax { none } else { :wrong_least_wax }
}

// A way to carry out every memory that leaves out part of what a dream should take.
pub fn shortcut_in(palace: Palace) -> Flaw? {
  for place in palace.places {
    if place.mirror is none { continue }
    if least_wax(with_one_way_at(palace, place.room)) is not none { return :needless_mirror }
  }

  if least_wax(with_nothing_to_give_up(palace)) is none { none } else { :nothing_given_up }
}

// These show without dividing, and so are quick to find. Unlike the third night, a dream has no
// room that it takes two selves to get into.
pub fn flaw_for_one(palace: Palace) -> Flaw? {
  if not (6 <= palace.places.size <= 15 and 2 <= palace.memories().size <= 5 and palace.wax <= 50) {
    return :wrong_size
  }

  var atlas = Atlas(), reached = Set<Room>(), learned = Set<Memory>()
  for errand in atlas.errands(palace, atlas.id_of(Night(palace).selves[0])) {
    guest = atlas.guest(errand.goal)
    if guest.memories.size >= palace.memories_needed { return :one_self_is_enough }
    if errand.moves.size < palace.wax { reached.add(guest.room) }
    learned.add_all(guest.memories)
  }

  if not palace.places.all(place => reached.has(place.room)) { return :room_out_of_reach }
  alone = palace.deeds.filter(deed => deed.recalls.is_empty()).filter_map(deed => deed.teaches)
  if alone.all(memory => learned.has(memory)) { none } else { :memory_out_of_reach }
}

// A coin can still be spent and had back, since that's only a trade.
fn with_nothing_to_give_up(palace: Palace) -> Palace {
  Palace {
    ..palace,
    deeds: palace.deeds.filter(deed => deed.loses is none or deed.gains is not none),
  }
}

// The mirror becomes two doors that let a self out, and nobody back in. No dream has their key.
fn with_one_way_at(palace: Palace, room: Room) -> Palace {
  mirror = palace.mirror_in(room) else panic("there's no mirror there")
  doors = [mirror.left, mirror.right].map(outer => {
    Door { outer, inner: room, lock: :needs(:her_choice) }
  })

  places = palace.places.map(place => {
    if place.room == room { Place { ..place, mirror: none } } else { place }
  })

  Palace { ..palace, places, doors: palace.doors + doors }
}

// The plan as it's drawn, with no names or locks, and the same for its mirror image.
pub fn outline(palace: Palace) -> List<(Int, Int, Int)> {
  last = palace.places.map(place => place.column).max() else 0
  min(marks(palace, place => place.column), marks(palace, place => last - place.column))
}

// Rooms are marked at even numbers, so that a door or a stair can be marked between two.
fn marks(palace: Palace, column_of: fn(Place) -> Int) -> List<(Int, Int, Int)> {
  spots = Map.of(palace.places, place => (place.room, (column_of(place), place.floor)))
  rooms = palace.places.map(place => {
    (column_of(place) * 2, place.floor * 2, if place.mirror is none { 0 } else { 1 })
  })

  doors = palace.doors.map(door => {
    (one, other) = (spots[door.outer], spots[door.inner])
    (one.0 + other.0, one.1 + other.1, 0)
  })

  (rooms + doors).sorted()
}

// How the rooms lead to one another, wherever they stand. Each room's number is stirred, over and
// over, with those of the rooms that it leads to, so two plans that connect alike end up equal.
pub fn connections(palace: Palace, sees_hidden_stairs: Bool = true) -> List<u64> {
  var numbers = Map.of(palace.places, place => (place.room, u64(1)))
  for _ in palace.places {
    numbers = Map.of(palace.places, place => {
      var number = stirred(numbers[place.room], 0)
      for door in palace.doors {
        beyond = door.other_side(place.room) else continue
        is_hidden = sees_hidden_stairs and door.lock == :hidden
        number = number +% stirred(numbers[beyond], if is_hidden { 1 } else { 2 })
      }

      if place.mirror is some(mirror) {
        number = number +% stirred(numbers[mirror.left], 3) +% stirred(numbers[mirror.right], 3)
      }

      (place.room, number)
    })
  }

  numbers.values().sorted()
}

fn stirred(number: u64, kind: u64) -> u64 {
  mixed = (number *% 4 +% kind) *% 0x9e3779b97f4a7c15
  (mixed ^ (mixed >> 29)) *% 0xbf58476d1ce4e5b9
}
