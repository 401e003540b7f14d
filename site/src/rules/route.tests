import random
import ../dreams/year { dream, dream_count }
import ../helpers/random_play { wander }
import ../nights/chapter { Chapter }
import ../nights/nights { chapters }
import ../nights/two_keys
import ../story/chronicle { tell }
import ../story/offers { offers }
import ./night { Turn }
import ./palace { Door }

fn with_doors(doors: List<Door>) -> Palace { Palace { ..two_keys.night.palace, doors } }

const ring: List<Door> = [
  Door { outer: :hall, inner: :salon },
  Door { outer: :hall, inner: :chapel },
  Door { outer: :chapel, inner: :library },
  Door { outer: :salon, inner: :library },
]

test "of two equal ways, a route takes the earlier door where they part, and not where they meet" {
  expect route(with_doors(ring), Guest(:hall), :library) == [:salon, :library]
  expect route(with_doors(ring), Guest(:library), :hall) == [:chapel, :hall]
}

test "a route goes the long way round a door that's locked, unless the self has the key" {
  palace = with_doors(ring[1..] + [Door { outer: :hall, inner: :salon, lock: :needs(:iron_key) }])
  var guest = Guest(:hall)
  expect route(palace, guest, :salon) == [:chapel, :library, :salon]
  guest.take_on(:iron_key)
  expect route(palace, guest, :salon) == [:salon]
}

test "no route leads through a mirror, up an unknown stair or to where the self is" {
  palace = two_keys.night.palace
  expect route(palace, Guest(:nursery), :pantry) == [:cloakroom, :hall, :pantry]
  expect route(palace, Guest(:guest_room), :nursery) is none
  expect route(palace, Guest(:nursery), :library) is none
  expect route(palace, Guest(:nursery), :nursery) is none
}

// Every way that enters no room twice, in the order of the offers that a reader would press.
fn every_way(chapter: Chapter, turns: [Turn], who: Int, been: [Room]) -> List<List<Room>> {
  var ways = List<List<Room>>()
  for offer in offers(chapter.palace, tell(chapter, turns), who) {
    :walk(room) = offer.turn.move else continue
    if offer.obstacle is not none or been.has(room) { continue }
    ways.push([room])
    for rest in every_way(chapter, turns + [offer.turn], who, been + [room]) {
      ways.push([room] + rest)
    }
  }

  ways
}

test "in every night and dream, a route is the first of the shortest ways that the offers give" {
  set_time_limit(2m)
  number = each(0..chapters.size + dream_count)
  chapter = if number < chapters.size {
    chapters[number]
  } else {
    dream(number - chapters.size + 1)
  }

  endless = Chapter { ..chapter, palace: Palace { ..chapter.palace, wax: 999 } }
  var dice = random.new(number)
  for _ in 0..3 {
    turns = wander(chapter.palace, edit dice)
    night = tell(chapter, turns).night
    if night.has_left { continue }
    for who, guest in night.selves {
      ways = every_way(endless, turns, who, [guest.room])
      for room in Room.all {
        shortest = ways.filter(way => way.last() == room).min_by(way => way.size)
        expect route(chapter.palace, guest, room) == shortest
      }
    }
  }
}
