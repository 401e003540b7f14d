import ../nights/two_keys
import ../rules/night { Turn }
import ../story/chronicle { tell }

fn run(edit cast: Cast, turns: [Turn], frames: Int) {
  told = tell(two_keys.night, turns)
  for _ in 0..frames { cast.advance(two_keys.night.palace, told, 0.02) }
}

fn at_the_mirror() -> Cast {
  var cast = Cast(tell(two_keys.night, []))
  run(edit cast, [], 100)
  cast
}

const divide = Turn { who: 0, move: :step_both_ways }

test "a new self sets out from the mirror, and is gone again if that's taken back" {
  var cast = at_the_mirror()
  run(edit cast, [divide], 1)
  expect cast.figures.size == 2 and cast.figures.all(figure => 1.3 < figure.spot.x < 1.7)
  run(edit cast, [divide], 100)
  expect cast.figures.map(figure => figure.spot.x) == [0.5, 2.5]
  run(edit cast, [], 100)
  expect cast.figures.map(figure => (figure.voice, figure.spot.x)) == [(:amber, 1.5)]
}

test "a self changes floors only on the stairs" {
  var cast = at_the_mirror()
  run(edit cast, [divide], 100)
  for _ in 0..100 {
    run(edit cast, [divide, Turn { who: 0, move: :walk(:cloakroom) }], 1)
    spot = cast.figures[0].spot
    expect spot.y == 1.0 or spot.y == 2.0 or spot.x == stair_position
  }

  expect cast.figures[0].spot == Point { x: 0.5, y: 2.0 }
}
