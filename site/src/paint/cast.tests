import random
import ../dreams/year { DreamNumber, dream }
import ../helpers/random_play { wander }
import ../nights/chapter { Chapter }
import ../nights/nights { chapters }
import ../nights/two_keys
import ../rules/night { Turn }
import ../story/chronicle { tell }
import ../story/clicks { Walk, click_on }

fn run(edit cast: Cast, turns: [Turn], frames: Int) {
  told = tell(two_keys.night, turns)
  for _ in 0..frames { cast.advance(two_keys.night.palace, told, 0.02) }
}

fn at_the_mirror() -> Cast {
  var cast = Cast(tell(two_keys.night, []))
  run(edit cast, [], 100)
  cast
}

const divide = Turn { who: 0, move: :step_both_ways }

test "a new self sets out from the mirror, and is gone again if that's taken back" {
  var cast = at_the_mirror()
  run(edit cast, [divide], 1)
  expect cast.figures.size == 2 and cast.figures.all(figure => 1.3 < figure.spot.x < 1.7)
  run(edit cast, [divide], 100)
  expect cast.figures.map(figure => figure.spot.x) == [0.5, 2.5]
  run(edit cast, [], 100)
  expect cast.figures.map(figure => (figure.voice, figure.spot.x)) == [(:amber, 1.5)]
}

test "a self changes floors only on the stairs" {
  var cast = at_the_mirror()
  run(edit cast, [divide], 100)
  for _ in 0..100 {
    run(edit cast, [divide, Turn { who: 0, move: :walk(:cloakroom) }], 1)
    spot = cast.figures[0].spot
    expect spot.y == 1.0 or spot.y == 2.0 or spot.x == stair_position
  }

  expect cast.figures[0].spot == Point { x: 0.5, y: 2.0 }
}

// The rooms that a self's figure stands in, one after another, until it comes to rest.
fn rooms_passed(edit cast: Cast, chapter: Chapter, turns: [Turn], who: Int) -> List<Room> {
  (palace, told) = (chapter.palace, tell(chapter, turns))
  var rooms = List<Room>()
  for _ in 0..1000 {
    spot = cast.figures.first_where(figure => figure.voice == told.columns[who].voice)?.spot
      else panic("a self has no figure")
    place = palace.places.first_where(place => {
      F64(place.column) == spot.x.floor() and F64(place.floor + 1) == spot.y.round()
    }) else panic("a figure is outside the palace")

    if rooms.last() != place.room { rooms.push(place.room) }
    if spot == standing_spot(palace, told, who) { return rooms }
    cast.advance(palace, told, 0.005)
  }

  panic("a figure has been walking for five seconds")
}

fn at_rest(chapter: Chapter, turns: [Turn]) -> Cast {
  told = tell(chapter, turns)
  var cast = Cast(told)
  cast.advance(chapter.palace, told, 10.0)
  cast
}

const to_the_pantry = [divide] + Walk { who: 0, rooms: [:cloakroom, :hall, :pantry] }.turns()

test "a figure goes by each room of a far walk, in any night or dream" (
  seed: u16,
  number: DreamNumber,
) {
  var dice = random.new(seed)
  chapter = if dice.below(4) == 0 { chapters[dice.below(chapters.size)] } else { dream(number) }
  told = tell(chapter, wander(chapter.palace, edit dice))
  for place in chapter.palace.places {
    some(:far(walk)) = click_on(chapter.palace, told, place.room) else continue
    var cast = at_rest(chapter, told.turns)
    expect rooms_passed(edit cast, chapter, told.turns + walk.turns(), walk.who)
      == [told.night.selves[walk.who].room] + walk.rooms

    // With less motion, a frame is ten seconds long.
    var still = at_rest(chapter, told.turns)
    still.advance(chapter.palace, tell(chapter, told.turns + walk.turns()), 10.0)
    expect rooms_passed(edit still, chapter, told.turns + walk.turns(), walk.who) == [place.room]
  }
}

test "a figure that's sent on before it has arrived still goes by every room" {
  var cast = at_rest(two_keys.night, [divide])
  run(edit cast, to_the_pantry, 1)
  back = to_the_pantry + Walk { who: 0, rooms: [:hall, :cloakroom] }.turns()
  expect rooms_passed(edit cast, two_keys.night, back, 0)
    == [:nursery, :cloakroom, :hall, :pantry, :hall, :cloakroom]
}

test "a figure doesn't finish a walk that's been taken back" {
  var cast = at_rest(two_keys.night, [divide])
  run(edit cast, to_the_pantry, 12)
  expect rooms_passed(edit cast, two_keys.night, [divide], 0) == [:cloakroom, :nursery]
}

test "both halves finish the walk of a self who divides before its figure has reached the mirror" {
  chapter = chapters[3]
  start = [Turn { who: 0, move: :step(:right) }]
  var cast = at_rest(chapter, start)
  turns = start + Walk { who: 0, rooms: [:dressing_room, :library, :dressing_room] }.turns()
  cast.advance(chapter.palace, tell(chapter, turns + [divide]), 0.005)
  expect rooms_passed(edit cast, chapter, turns + [divide], each(0, 1))[..4]
    == [:library, :dressing_room, :library, :dressing_room]
}
