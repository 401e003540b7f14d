// Every night has to pass these, so a new one needs only to be listed. Dreams pass most of them
// too.
import ../dreams/year { every_dream }
import ../helpers/turns { best_way }
import ../rules/night { Night }
import ../rules/palace { Palace, Place, first_room, gate_room }
import ../rules/rooms { Room }
import ../search/errands { Atlas }
import ../story/chronicle { tell }
import ../story/voices { Voice }

fn placed(palace: Palace, room: Room) -> Place {
  palace.place(room) else panic("{room.name} has no place")
}

test "every memory can be carried out on the least wax that the night names, and on no less" {
  for chapter in chapters {
    way = best_way(chapter)
    night = tell(chapter, way).night
    expect (chapter.title, chapter.palace.wax - night.wax) == (chapter.title, chapter.least_wax)
    expect chapter.flames_for(night) == 3 and night.wax >= 7
  }
}

test "doors join neighbors, and a mirror opens to its left and right" {
  for chapter in chapters + every_dream() {
    palace = chapter.palace
    expect Set.of(palace.places.map(place => (place.column, place.floor))).size
      == palace.places.size
    for door in palace.doors {
      (outer, inner) = (placed(palace, door.outer), placed(palace, door.inner))
      expect (outer.column - inner.column).abs() + (outer.floor - inner.floor).abs() == 1
    }

    for place in palace.places {
      mirror = place.mirror else continue
      (left, right) = (placed(palace, mirror.left), placed(palace, mirror.right))
      expect (left.column, right.column) == (place.column - 1, place.column + 1)
      expect left.floor == place.floor and right.floor == place.floor
    }
  }
}

// The claims about mirrors and locks take this for granted, and so does `tell`, which would panic.
test "each room is in the palace once, and two rooms share at most one door" {
  for chapter in chapters + every_dream() {
    palace = chapter.palace
    rooms = Set.of(palace.places.map(place => place.room))
    expect rooms.size == palace.places.size and rooms.has(first_room) and rooms.has(gate_room)
    expect palace.deeds.all(deed => rooms.has(deed.room))
    doorways = palace.doors.map(door => [door.outer.name, door.inner.name].sorted().join(" "))
    expect Set.of(doorways).size == doorways.size
  }
}

// A self knows a hidden stair by the room at its top, so coming down one would open any other
// hidden door into that room. Only one room can be below it.
test "every hidden door is a stair that leads down from the room that it hides" {
  for chapter in chapters + every_dream() {
    for door in chapter.palace.doors.filter(door => door.lock == :hidden) {
      (foot, top) = (placed(chapter.palace, door.outer), placed(chapter.palace, door.inner))
      expect (foot.column, foot.floor) == (top.column, top.floor + 1)
    }
  }
}

test "the third flame is for the least wax, and not a drop more" {
  chapter = chapters[0]
  way = best_way(chapter)
  expect chapter.flames_for(tell(chapter, way[..way.size - 1]).night) == 0
  night = tell(chapter, way).night
  expect Chapter { ..chapter, least_wax: 13 }.flames_for(night) == 3
  expect Chapter { ..chapter, least_wax: 12 }.flames_for(night) == 2
}

test "a night teaches each memory in one place, and a room's deeds have different labels" {
  for chapter in chapters + every_dream() {
    palace = chapter.palace
    expect Set.of(palace.memories()).size == palace.memories().size
    expect Set.of(palace.deeds.map(deed => (deed.room, deed.label))).size == palace.deeds.size
  }
}

// The rooms that can be walked to, past any lock. A self may have learned a hidden stair before it
// stepped through a mirror, so those count too.
fn within_reach(palace: Palace, start: Room) -> Set<Room> {
  var rooms = Set.of([start])
  for _ in palace.places {
    for door in palace.doors {
      if rooms.has(door.inner) { rooms.add(door.outer) }
      if rooms.has(door.outer) { rooms.add(door.inner) }
    }
  }

  rooms
}

// If a mirror could be reached again from beyond itself, this would run out of depth.
fn most_selves(palace: Palace, start: Room) -> Int fails TooDeep {
  max_depth 10

  mirrors = within_reach(palace, start).keys().filter_map(room => palace.mirror_in(room))
  mirrors.map(it => most_selves(palace, it.left) + most_selves(palace, it.right)).max() else 1
}

test "there's a name for every self that a night's mirrors can make" {
  for chapter in chapters + every_dream() {
    expect 2 <= most_selves(chapter.palace, first_room) <= Voice.all.size
  }
}

test "nobody can leave without having been two people" {
  for chapter in chapters {
    var atlas = Atlas()
    start = atlas.id_of(Night(chapter.palace).selves[0])
    errands = atlas.errands(chapter.palace, start)
    most = errands.map(errand => atlas.guest(errand.goal).memories.size).max() else 0
    expect 1 <= most < chapter.palace.memories_needed
  }
}
