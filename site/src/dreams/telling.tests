import ./layout { Mirrors }
import ./puzzle { first_puzzle }

test "a palace is drawn from its top left corner, with a spare 8 wax" (
  mirrors: Mirrors,
  seed: u32,
) {
  var dice = Dice(seed)
  palace = tell_dream("A Dream", first_puzzle(mirrors, seed), 20, edit dice).palace
  expect palace.places.map(place => place.column).min() == 0
  expect palace.places.map(place => place.floor).min() == 0
  expect palace.places.count(place => place.mirror is not none) == mirrors and palace.wax == 28
}

test "taking something says where it can be given up" {
  deed = Deed { room: :pantry, label: "", story: "", loses: :brass_key }
  deeds = [deed, Deed { ..deed, room: :jetty }, Deed { ..deed, room: :hall, loses: :silence }]
  expect where_to_give_up(deeds, :brass_key)
    == "You can give back the brass key in the Pantry or on the Jetty."
  expect where_to_give_up(deeds, :silence) == "You can take that promise back in the Gate Hall."
  expect where_to_give_up(deeds, :veil)
    == "There is no room in this dream where you can give back the black veil."
}
