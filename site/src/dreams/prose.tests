// Reads all that every dream can say, and looks for what it points to.
import ../rules/palace { Palace }
import ../rules/rooms { Room }
import ../rules/ties { Tie }
import ./year { every_dream, prose }
import ../nights/chapter { Chapter }

const people: List<(Text, Room)> = [
  ("lady", :salon),
  ("captain", :map_room),
  ("sibyl", :parlor),
  ("puppeteer", :theater),
  ("ferry", :cistern),
  ("birdkeeper", :aviary),
  ("harpist", :music_room),
]

const things: List<(Text, List<Tie>)> = [
  ("key", [:brass_key, :silver_key, :iron_key]),
  ("brass", [:brass_key]),
  ("silver", [:silver_key]),
  ("iron", [:iron_key]),
  ("mask ", [:sun_mask, :moon_mask]),
  ("sun ", [:sun_mask]),
  ("moon ", [:moon_mask]),
  ("veil", [:veil]),
  ("coin", [:coin]),
  ("the nightingale", [:nightingale]),
  ("last dance", [:lady_dance, :captain_dance]),
]

fn ties_in(palace: Palace) -> List<Tie> { palace.deeds.filter_map(deed => deed.gains) }

// This adds the words that a dream shares with the nights: its memories, pockets and refusals.
fn all_that_is_said(chapter: Chapter) -> Text {
  palace = chapter.palace
  asked = palace.deeds.flat_map(deed => deed.needs)
    + palace.doors.filter_map(door => if door.lock is :needs(tie) { some(tie) } else { none })
  ties = (ties_in(palace) + asked).map(tie => "{tie.label} {tie.account} {tie.matter.reason}")
  memories = palace.memories().map(memory => Text(memory.text))

  // This is the title of a memory, which has a bird of its own.
  (prose(chapter) + ties + memories).join(" ").replace("“The nightingale”", "").lower_ascii()
}

test "no dream speaks of a room, a person or a thing that it lacks" {
  for chapter in every_dream() {
    (palace, said) = (chapter.palace, all_that_is_said(chapter))
    var lacking = List<Text>()
    for room in Room.all {
      if palace.place(room) is none { lacking.push(room.title.lower_ascii()) }
    }

    for (word, home) in people {
      if palace.place(home) is none { lacking.push(word) }
    }

    for (word, ties) in things {
      if not ties.any(tie => ties_in(palace).has(tie)) { lacking.push(word) }
    }

    if not palace.memories().has(:lullaby) { lacking.push("music box") }
    if not palace.memories().has(:diary) { lacking.push("diary") }
    expect (chapter.title, lacking.filter(word => said.contains(" {word}"))) == (chapter.title, [])
  }
}

test "a scene speaks only of its own mirror and doors, and nothing else speaks of a door" {
  for chapter in every_dream() {
    palace = chapter.palace
    var lines = prose(chapter).filter(line => not palace.places.any(place => place.scene == line))
    for place in palace.places {
      expect place.scene.contains("mirror") == (place.mirror is not none)
      if place.mirror is some(mirror) {
        after = place.scene.cut_text("mirror").1 else ""
        expect (after.cut_text(mirror.left.title).1 else "").contains(mirror.right.title)
      }

      var rest = place.scene
      for door in palace.doors.filter(door => door.inner == place.room) {
        :needs(tie) = door.lock else continue
        way = if palace.heading(door.inner, door.outer) is :up | :down { "stair" } else { "door" }
        warning = "The {way} to the {door.outer.title} locks behind you, and lets back only one who"
        rest = rest.replace("{warning} {tie.account}.", "")
      }

      lines.push(rest)
    }

    expect not lines.any(line => ["door", "stair", " lock"].any(word => line.contains(word)))
  }
}

test "there are words for every opening, ending, room and deed, with no blank left in them" {
  for chapter in every_dream() {
    expect prose(chapter).all(line => line.size >= 10 and not line.contains("PERCH"))
  }
}

fn rooms_named(text: Str) -> Set<Room> {
  Set.of(Room.all.filter(room => text.contains(room.title)))
}

test "whatever is taken or promised names just the rooms where it can be given up" {
  var kept_for_good = 0
  for chapter in every_dream() {
    palace = chapter.palace
    var takings = palace.deeds.filter_map(deed => deed.gains.map(tie => (tie, deed.story)))
    if palace.brought is some(tie) { takings.push((tie, chapter.opening)) }
    for (tie, words) in takings {
      rooms = Set.of(palace.deeds.filter(deed => deed.loses == tie).map(deed => deed.room))
      expect rooms_named(words) == rooms
      expect words.contains("There is no room in this dream where") == rooms.is_empty()
      if rooms.is_empty() { kept_for_good += 1 }
    }
  }

  expect kept_for_good > 0
}
