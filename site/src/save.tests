import json
import ./helpers/saves { every_night_won }
import ./nights/nights { chapters }
import ./rules/palace { Deed }
import ./story/chronicle { tell }

// A save names a night and a deed by its position, so this is what readers' saves mean. Add new
// ones at the end of their lists, here too, and never move or remove one.
const saved_positions: List<(Text, List<Text>)> = [
  (
    "The Two Keys",
    [
      "nursery: gains brass_key",
      "nursery: needs brass_key, teaches lullaby",
      "nursery: loses brass_key",
      "cloakroom: loses brass_key",
      "library: gains silver_key",
      "library: needs silver_key, teaches diary",
      "library: loses silver_key",
    ],
  ),
  (
    "The Last Dance",
    [
      "salon: gains lady_dance",
      "salon: loses lady_dance",
      "balcony: teaches red_dress",
      "map_room: gains captain_dance",
      "map_room: loses captain_dance",
      "clock_room: teaches midnight",
      "ballroom: needs captain_dance, recalls red_dress, recalls midnight, teaches scar",
    ],
  ),
  (
    "One Coin, Spent Twice",
    [
      "parlor: loses coin, gains paid_sibyl, teaches cards",
      "parlor: loses paid_sibyl, gains coin",
      "theater: loses coin, gains paid_puppeteer, teaches puppets",
      "theater: loses paid_puppeteer, gains coin",
      "cloakroom: gains veil",
      "cistern: loses coin, gains paid_ferry",
      "jetty: loses coin, gains paid_ferry",
      "chapel: teaches stub",
    ],
  ),
  (
    "Cold Iron",
    [
      "armory: gains iron_key",
      "armory: loses iron_key",
      "cloakroom: loses iron_key",
      "clock_room: needs iron_key, teaches quarrel",
      "aviary: gains no_iron",
      "aviary: needs no_iron, gains nightingale",
      "aviary: loses no_iron",
      "orangery: needs nightingale, needs no_iron, teaches sleep_talk",
      "orangery: loses nightingale",
      "music_room: gains silence, teaches harp",
      "music_room: loses silence",
      "ballroom: needs iron_key, recalls harp, teaches last_verse",
    ],
  ),
  (
    "Ilse",
    [
      "salon: gains sun_mask",
      "map_room: gains moon_mask",
      "parlor: gains stay",
      "aviary: gains go_home",
      "theater: loses sun_mask",
      "theater: loses moon_mask",
      "cloakroom: loses sun_mask",
      "cloakroom: loses moon_mask",
      "ballroom: loses stay",
      "ballroom: loses go_home",
      "music_room: needs stay, teaches staying",
      "cistern: needs go_home, teaches going",
      "theater: needs sun_mask, teaches forgiven",
      "theater: needs moon_mask, teaches unforgiven",
      "ballroom: recalls staying, recalls going, recalls forgiven, recalls unforgiven, gains her_choice, teaches whole",
    ],
  ),
]

fn meaning(deed: Deed) -> Text {
  var parts = deed.needs.map(tie => "needs {tie.name}")
  for memory in deed.recalls { parts.push("recalls {memory.name}") }
  if deed.loses is some(tie) { parts.push("loses {tie.name}") }
  if deed.gains is some(tie) { parts.push("gains {tie.name}") }
  if deed.teaches is some(memory) { parts.push("teaches {memory.name}") }
  "{deed.room.name}: {parts.join(", ")}"
}

test "each night and each deed is still at the position that saves name it by" {
  expect chapters.map(chapter => chapter.title) == saved_positions.map(((title, _)) => title)
  for number, (_, deeds) in saved_positions {
    expect chapters[number].palace.deeds.map(meaning) == deeds

    // Two deeds that read the same here could change places unnoticed.
    expect Set.of(deeds).size == deeds.size
  }
}

test "an old save of each night still plays to the same end" {
  save = json.decode<Save>(every_night_won)
  endings = save.nights.map((number, progress) => {
    night = tell(chapters[number], progress.turns).night
    (night.has_left, night.selves[0].memories.size, night.wax, progress.flames)
  })

  expect endings
    == [(true, 2, 7, 3), (true, 3, 8, 3), (true, 3, 8, 3), (true, 4, 9, 3), (true, 5, 9, 3)]
}

// None of these is a turn, a night, or a count of flames.
const unreadable: List<Text> = [
  "null",
  "4.5",
  `"three"`,
  "[]",
  "[7]",
  `{"who":0}`,
  `{"who":0,"move":"fly"}`,
  `{"who":0,"move":{"walk":"boathouse"}}`,
]

// This marks the turn to damage, since nothing else in the old save is written like it.
const marked_turn = Turn { who: 99, move: :leave }

fn damaged(save: Save, part: Str, by: Str) -> Text {
  text = json.encode(save)
  expect text.contains(part)
  text.replace(part, by)
}

test "a turn that can't be read costs only itself and the rest of that night's turns" {
  var save = json.decode<Save>(every_night_won)
  number = each(0..5)
  at = each(0..save.nights[number].turns.size)
  save.nights[number].turns[at] = marked_turn
  text = damaged(save, json.encode(marked_turn), unreadable[each(0..unreadable.size)])
  save.nights[number].turns.truncate(at)
  expect read_save(text) == save
}

test "a night or a count in a save that can't be read costs only itself" {
  var save = json.decode<Save>(every_night_won)
  (number, odd) = (each(0..5), unreadable[each(0..unreadable.size)])
  expect read_save(damaged(save, `"night_number":4`, `"night_number":` + odd))
    == Save { ..save, night_number: 0 }

  save.nights[number].flames = 0
  for flames in [odd, "4", "-1"] {
    expect read_save(damaged(save, `"flames":0`, `"flames":` + flames)) == save
  }

  save.nights[number] = Progress {}
  text = damaged(save, "[{number}," + `{"turns":[],"flames":0}]`, odd)
  save.nights.retain((other, _) => other != number)
  expect read_save(text) == save
}

test "whatever is saved is read back as it was" (save: Save) {
  expect read_save(json.encode(save)) == save
}

fn with_flames(numbers: [Int]) -> Save {
  Save { nights: Map.of(numbers, number => (number, Progress { flames: 1 })) }
}

test "only real dreams that have a flame are counted as won" {
  var save = with_flames([0, 4, 1000, 1001, 1002, 1004, 1365, 1366])
  save.nights[1003] = Progress { turns: [marked_turn] }
  expect save.dreams_won() == 4 and save.first_dream_with_no_flame() == 3
  expect with_flames(List.filled_by(364, at => 1001 + at)).first_dream_with_no_flame() == 365
  expect with_flames(List.filled_by(365, at => 1001 + at)).first_dream_with_no_flame() is none
}

test "a last dream that isn't real costs only itself" {
  var save = json.decode<Save>(every_night_won)
  save.open(1017)
  save.open(2)
  expect save.dream_last_opened() == 17
  odd = each(unreadable + ["0", "366", "-1"])
  found = read_save(damaged(save, `"last_dream":17`, `"last_dream":` + odd)) else panic("it's lost")
  expect found.dream_last_opened() == 1 and found.nights == save.nights and found.night_number == 2
}

test "the last dream outlasts damage elsewhere" {
  var save = json.decode<Save>(every_night_won)
  save.last_dream = 17
  expect read_save(damaged(save, "jetty", "boathouse"))?.last_dream == 17
}
