import random
import ../dreams/year { DreamNumber, dream }
import ../helpers/random_play { wander }
import ../helpers/turns { divided }
import ../nights/chapter { Chapter }
import ../nights/nights { chapters }
import ./chronicle { tell }

fn with_wax(chapter: Chapter, wax: Size) -> Chapter {
  Chapter { ..chapter, palace: Palace { ..chapter.palace, wax } }
}

fn tip_of(chapter: Chapter, told: Chronicle, room: Room) -> Text? {
  tip(chapter.palace, told, try click_on(chapter.palace, told, room))
}

test "a self next door goes before the one who acted last, and only a far room's tip has a cost" {
  told = tell(chapters[0], divided)
  expect click_on(chapters[0].palace, told, :pantry) == :near(Turn { who: 1, move: :walk(:pantry) })
  expect tip_of(chapters[0], told, :pantry) == "Go to the Pantry"
  expect tip_of(chapters[0], told, :hall) == "Go to the Gate Hall (2 wax)"
  expect tip_of(chapters[0], told, :library) is none
}

test "a walk that the wax won't cover isn't handed to a nearer self" {
  walk = Walk { who: 0, rooms: [:gallery, :ballroom, :cloakroom, :hall] }
  (enough, short) = (with_wax(chapters[1], 6), with_wax(chapters[1], 5))
  expect click_on(enough.palace, tell(enough, divided), :hall) == :far(walk)
  told = tell(short, divided)
  expect click_on(short.palace, told, :hall) == :too_far(walk)
  expect tip_of(short, told, :hall) == "There isn’t enough wax."
}

test "no room means anything once the candle is out" {
  dark = with_wax(chapters[0], 2)
  expect click_on(dark.palace, tell(dark, divided), each(Room.all)) is none
}

// Who goes is worked out here apart from `click_on`: the self who acted last, or else the nearest,
// and of those the leftmost. The routes have tests of their own.
fn check_every_room(chapter: Chapter, told: Chronicle) {
  (palace, selves) = (chapter.palace, told.night.selves)
  for room in Room.all {
    if told.night.is_over() or turn_for_room(palace, told, room) is not none { continue }
    able = List.filled_by(selves.size, who => who).filter_map(who => {
      route(palace, selves[who], room).map(rooms => Walk { who, rooms })
    })

    sent = able.sorted_by(walk => (walk.who != told.last_to_act, walk.rooms.size, walk.who))
    click = click_on(palace, told, room)
    walk = sent.first() else {
      expect click is none
      continue
    }

    later = tell(chapter, told.turns + walk.turns())
    is_whole = later.turns.size == told.turns.size + walk.rooms.size
    expect click == if is_whole { Click.far(walk) } else { Click.too_far(walk) }
    expect walk.rooms.size >= 2 and (later.night.selves[walk.who].room == room) == is_whole
  }
}

test "wherever a night or a dream goes, a far click sends the right self all the way, or nobody" (
  seed: u16,
  number: DreamNumber,
) {
  var dice = random.new(seed)
  for chapter in chapters + [dream(number)] {
    check_every_room(chapter, tell(chapter, wander(chapter.palace, edit dice)))
  }
}
