// The five nights, and small changes to them, show that each flaw can be seen.
import ../nights/nights { chapters }
import ../rules/palace { Deed }

const two_keys = chapters[0]

fn flaw_with(palace: Palace, wax: Int = 13) -> Flaw? {
  flaw_in(Chapter { ..two_keys, palace, least_wax: wax })
}

test "the first night would pass for a dream, but not if it were spoiled" {
  palace = two_keys.palace
  expect flaw_with(palace) is none
  expect flaw_with(palace, wax: each(12, 14)) == :wrong_least_wax
  expect flaw_with(Palace { ..palace, wax: 51 }) == :wrong_size
  expect flaw_with(Palace { ..palace, doors: palace.doors[..2].list() }) == :room_out_of_reach

  doors = palace.doors.map(door => Door { ..door, lock: :open })
  expect flaw_with(Palace { ..palace, doors }) == :one_self_is_enough

  deeds = palace.deeds.map(deed => Deed { ..deed, needs: [] })
  expect flaw_with(Palace { ..palace, deeds }, wax: 10) == :nothing_given_up
}

test "the third night asks only for a coin back, which doesn't count" {
  expect least_wax(with_nothing_to_give_up(chapters[2].palace)) == 22
}

test "a mirror is needless if every memory can be had by stepping one way" {
  night = chapters[3]
  deeds = night.palace.deeds.filter(deed => deed.teaches != :sleep_talk)
  palace = Palace { ..night.palace, deeds }
  expect least_wax(with_one_way_at(palace, :dressing_room)) is not none
  expect least_wax(with_one_way_at(night.palace, :dressing_room)) is none
}

test "a plan is the same when it is listed backward and seen in a mirror" {
  palace = chapters[2].palace
  flipped = Palace {
    ..palace,
    places: palace.places.reversed().map(place => Place { ..place, column: 4 - place.column }),
    doors: palace.doors.reversed(),
  }

  expect outline(flipped) == outline(palace) and connections(flipped) == connections(palace)
  expect Set.of(chapters.map(night => outline(night.palace))).size == 5
  expect Set.of(chapters.map(night => connections(night.palace))).size == 5
}
