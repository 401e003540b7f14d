// Every dream is also held to the tests of a night's plan, in nights.tests.
import codec
import sha256
import ../nights/ilse
import ../rules/night { Night }
import ../rules/palace { Deed, Palace }
import ../rules/ties { Matter, contradicts }
import ../search/errands { Atlas }
import ./standards { connections, flaw_in, outline }

pub fn every_dream() -> List<Chapter> { List.filled_by(dream_count, at => dream(at + 1)) }

test "each dream is won on just its least wax, by dividing at every mirror and giving something up" {
  set_time_limit(2m)
  expect flaw_in(dream(each(1..=dream_count))) is none
}

test "dreams have one, two and three mirrors in turn, and 8 wax to spare" {
  var mirrors = 1
  for at, chapter in every_dream() {
    expect chapter.title == "Dream {at + 1}"
    expect chapter.palace.places.count(place => place.mirror is not none) == mirrors
    expect chapter.palace.wax == chapter.least_wax + 8
    expect not chapter.palace.memories().any(memory => ilse.night.palace.memories().has(memory))
    mirrors = if mirrors == 3 { 1 } else { mirrors + 1 }
  }
}

test "no two dreams are drawn alike, or connect alike" {
  palaces = every_dream().map(chapter => chapter.palace)
  expect Set.of(palaces.map(palace => outline(palace))).size == 365
  expect Set.of(palaces.map(palace => connections(palace))).size == 365
}

fn quarrels_in(palace: Palace) -> List<Matter> {
  ties = palace.deeds.filter_map(deed => deed.gains)
  ties.filter(one => ties.any(other => contradicts(one, other))).map(tie => tie.matter)
}

// Whether a deed recalls what no self could have learned alone.
fn takes_two_selves(palace: Palace) -> Bool {
  var atlas = Atlas()
  errands = atlas.errands(palace, atlas.id_of(Night(palace).selves[0]))
  palace.deeds.any(deed => {
    not errands.any(errand => deed.recalls.all(it => atlas.guest(errand.goal).memories.has(it)))
  })
}

test "the first thirty differ in their wax, quarrels, locks and deeds" {
  month = every_dream()[..30].list()
  expect Set.of(month.map(chapter => chapter.least_wax)).size >= 10
  expect Set.of(month.flat_map(chapter => quarrels_in(chapter.palace))).size >= 5
  expect 5 <= month.count(chapter => chapter.palace.doors.any(door => door.lock is :needs(_))) < 30
  expect 5 <= month.count(chapter => takes_two_selves(chapter.palace)) < 30
}

fn workings_of(deed: Deed) -> Text {
  names = deed.needs.map(tie => tie.name) + deed.recalls.map(memory => memory.name)
  "{deed.room.name} {names.join(" ")} -{deed.loses?.name else ""} +{deed.gains?.name else ""} "
    + "{deed.teaches?.name else ""}"
}

// All that decides how a dream is played, and so what a save of it means.
fn workings(chapter: Chapter) -> List<Text> {
  palace = chapter.palace
  places = palace.places.map(place => {
    sides = place.mirror.map(mirror => "{mirror.left.name} {mirror.right.name}") else ""
    "{place.room.name} {place.column} {place.floor} {sides}"
  })

  doors = palace.doors.map(door => {
    lock: Text = match door.lock {
      :open => "open"
      :hidden => "hidden"
      :needs(tie) => tie.name
    }

    "{door.outer.name} {door.inner.name} {lock}"
  })

  ["{chapter.least_wax} {palace.wax} {palace.memories_needed} {palace.brought?.name else ""}"]
    + places
    + doors
    + palace.deeds.map(workings_of)
}

pub fn prose(chapter: Chapter) -> List<Text> {
  [chapter.opening, chapter.ending]
    + chapter.palace.places.map(place => place.scene)
    + chapter.palace.deeds.flat_map(deed => [deed.label, deed.story])
}

fn digest(lines: [Text]) -> Text { codec.hex(sha256.sha256(lines.join("\n"))[..16]) }

// These are the dreams as readers have had them since January 2027. If the first digest changes, so
// have their puzzles and the meaning of their saves, so undo the change and don't make it afresh.
// The second may be renewed to mend a misprint.
test "a number still gives the same dream" {
  expect digest(every_dream().flat_map(workings)) == "16eb78dfedede6affe2f87d3d75b2b2c"
  expect digest(every_dream().flat_map(prose)) == "712adaf275c5a0cd09268afe08ee09d7"
}
