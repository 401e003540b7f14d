import ../nights/two_keys

const cottage = Palace {
  places: [],
  doors: [
    Door { outer: :hall, inner: :nursery, lock: :hidden },
    Door { outer: :hall, inner: :library, lock: :needs(:brass_key) },
  ],
  deeds: [],
  wax: 9,
  memories_needed: 2,
}

fn deed_in_hall() -> Deed { Deed { room: :hall, label: "", story: "" } }

test "a hidden door opens from outside only for a self who has come out of it" {
  expect cottage.after_walk(Guest(:hall), :nursery) fails Refusal.door_is_hidden
  outside = cottage.after_walk(Guest(:nursery), :hall)
  expect cottage.after_walk(outside, :nursery).room == :nursery
}

test "a locked door needs its key on the way in, but not on the way out" {
  var guest = Guest(:hall)
  expect cottage.after_walk(guest, :library) fails Refusal.lacks(:brass_key)
  guest.take_on(:brass_key)
  expect cottage.after_walk(guest, :library).room == :library
  expect cottage.after_walk(Guest(:library), :hall).room == :hall
}

test "nobody walks through a wall" {
  expect cottage.after_walk(Guest(:nursery), :library) fails Refusal.impossible
}

test "a bargain can be undone and struck again, and what it taught stays" {
  strike = Deed { ..deed_in_hall(), gains: :lady_dance, teaches: :diary }
  undo = Deed { ..deed_in_hall(), loses: :lady_dance }
  expect undo.done_by(Guest(:hall)) fails Refusal.impossible
  bound = strike.done_by(Guest(:hall))
  expect strike.done_by(bound) fails Refusal.impossible
  freed = undo.done_by(bound)
  expect freed.ties.is_empty() and freed.memories.keys() == [:diary]
  expect strike.done_by(freed) == bound
}

test "a deed says what's missing" {
  guest = Guest(:hall)
  lesson = Deed { ..deed_in_hall(), teaches: :diary }
  expect lesson.done_by(Guest(:pantry)) fails Refusal.impossible
  expect Deed { ..lesson, needs: [:iron_key] }.done_by(guest) fails Refusal.lacks(:iron_key)
  expect Deed { ..lesson, loses: :iron_key }.done_by(guest) fails Refusal.lacks(:iron_key)
  expect Deed { ..lesson, recalls: [:lullaby] }.done_by(guest) fails Refusal.does_not_know(:lullaby)
}

test "a walk's arrow points the way that the picture shows" {
  palace = two_keys.night.palace
  expect palace.heading(:hall, :cloakroom) == :left and palace.heading(:hall, :pantry) == :right
  expect palace.heading(:pantry, :library) == :up and palace.heading(:library, :pantry) == :down
}
