import json
import ./nights/nights { chapters }
import ./rules/palace { Deed }
import ./story/chronicle { tell }

// A save names a night and a deed by its position, so this is what readers' saves mean. Add new
// ones at the end of their lists, here too, and never move or remove one.
const saved_positions: List<(Text, List<Text>)> = [
  (
    "The Two Keys",
    [
      "nursery: gains brass_key",
      "nursery: needs brass_key, teaches lullaby",
      "nursery: loses brass_key",
      "cloakroom: loses brass_key",
      "library: gains silver_key",
      "library: needs silver_key, teaches diary",
      "library: loses silver_key",
    ],
  ),
  (
    "The Last Dance",
    [
      "salon: gains lady_dance",
      "salon: loses lady_dance",
      "balcony: teaches red_dress",
      "map_room: gains captain_dance",
      "map_room: loses captain_dance",
      "clock_room: teaches midnight",
      "ballroom: needs captain_dance, recalls red_dress, recalls midnight, teaches scar",
    ],
  ),
  (
    "One Coin, Spent Twice",
    [
      "parlor: loses coin, gains paid_sibyl, teaches cards",
      "parlor: loses paid_sibyl, gains coin",
      "theater: loses coin, gains paid_puppeteer, teaches puppets",
      "theater: loses paid_puppeteer, gains coin",
      "cloakroom: gains veil",
      "cistern: loses coin, gains paid_ferry",
      "jetty: loses coin, gains paid_ferry",
      "chapel: teaches stub",
    ],
  ),
  (
    "Cold Iron",
    [
      "armory: gains iron_key",
      "armory: loses iron_key",
      "cloakroom: loses iron_key",
      "clock_room: needs iron_key, teaches quarrel",
      "aviary: gains no_iron",
      "aviary: needs no_iron, gains nightingale",
      "aviary: loses no_iron",
      "orangery: needs nightingale, needs no_iron, teaches sleep_talk",
      "orangery: loses nightingale",
      "music_room: gains silence, teaches harp",
      "music_room: loses silence",
      "ballroom: needs iron_key, recalls harp, teaches last_verse",
    ],
  ),
  (
    "Ilse",
    [
      "salon: gains sun_mask",
      "map_room: gains moon_mask",
      "parlor: gains stay",
      "aviary: gains go_home",
      "theater: loses sun_mask",
      "theater: loses moon_mask",
      "cloakroom: loses sun_mask",
      "cloakroom: loses moon_mask",
      "ballroom: loses stay",
      "ballroom: loses go_home",
      "music_room: needs stay, teaches staying",
      "cistern: needs go_home, teaches going",
      "theater: needs sun_mask, teaches forgiven",
      "theater: needs moon_mask, teaches unforgiven",
      "ballroom: recalls staying, recalls going, recalls forgiven, recalls unforgiven, gains her_choice, teaches whole",
    ],
  ),
]

fn meaning(deed: Deed) -> Text {
  var parts = deed.needs.map(tie => "needs {tie.name}")
  for memory in deed.recalls { parts.push("recalls {memory.name}") }
  if deed.loses is some(tie) { parts.push("loses {tie.name}") }
  if deed.gains is some(tie) { parts.push("gains {tie.name}") }
  if deed.teaches is some(memory) { parts.push("teaches {memory.name}") }
  "{deed.room.name}: {parts.join(", ")}"
}

test "each night and each deed is still at the position that saves name it by" {
  expect chapters.map(chapter => chapter.title) == saved_positions.map(((title, _)) => title)
  for number, (_, deeds) in saved_positions {
    expect chapters[number].palace.deeds.map(meaning) == deeds

    // Two deeds that read the same here could change places unnoticed.
    expect Set.of(deeds).size == deeds.size
  }
}

// This is how the page saved in January 2027. A change that breaks it breaks readers' saves too, so
// don't make it afresh.
pub const every_night_won: Str = embed "old_saves/every_night_won.json"

test "an old save of each night still plays to the same end" {
  save = json.decode<Save>(every_night_won)
  endings = save.nights.map((number, progress) => {
    night = tell(chapters[number], progress.turns).night
    (night.has_left, night.selves[0].memories.size, night.wax, progress.flames)
  })

  expect endings
    == [(true, 2, 7, 3), (true, 3, 8, 3), (true, 3, 8, 3), (true, 4, 9, 3), (true, 5, 9, 3)]
}
