// The fourth night has three selves, and sets belongings against promises.
import ../rules/palace { Deed, Door, Mirror, Palace, Place }
import ./chapter { Chapter }

pub const night = Chapter {
  title: "Cold Iron",
  opening: "Now that you know whose house this is, you want to know why she stays in pieces. There "
    + "are two mirrors tonight. You had better be careful how many of you there are.",
  ending: "They can’t agree, and they can’t try again, because trying takes wax and hers is gone. "
    + "You look for a long moment at what is left of yours. Then you ask for the tallest candle in "
    + "the house.",
  palace: Palace { places, doors, deeds, wax: 40, memories_needed: 3 },
  least_wax: 31,
}

const places: List<Place> = [
  Place {
    room: :guest_room,
    column: 2,
    floor: 0,
    mirror: Mirror { left: :armory, right: :library },
    scene: "On the left, a gleam of pikes. On the right, books, and a stair going down to "
      + "another gleam, which is glass.",
  },
  Place {
    room: :armory,
    column: 1,
    floor: 0,
    scene: "A suit of armor holds out an iron key. Its label says FOR ALL THE CLOCKWORK.",
  },
  Place {
    room: :library,
    column: 3,
    floor: 0,
    scene: "A notice is pinned to the shelves. The porter is asleep at the gate, and will be "
      + "passed only by those who have sworn to be quiet.",
  },
  Place {
    room: :clock_room,
    column: 0,
    floor: 1,
    scene: "The great clock remembers everything that has happened under it, and can be wound back.",
  },
  Place {
    room: :gallery,
    column: 1,
    floor: 1,
    scene: "The portraits have turned a little toward you. At the far end is a door with an iron lock.",
  },
  Place {
    room: :aviary,
    column: 2,
    floor: 1,
    scene: "“My nightingale repeats what she hears at night,” says the Birdkeeper. “But only among "
      + "trees, and only to someone who has sworn off iron. She was in a cage once.”",
  },
  Place {
    room: :dressing_room,
    column: 3,
    floor: 1,
    mirror: Mirror { left: :aviary, right: :music_room },
    scene: "A second mirror. Feathers drift out of its left side, and from its right comes a note "
      + "almost too low to hear.",
  },
  Place {
    room: :music_room,
    column: 4,
    floor: 1,
    scene: "The Harpist’s fingers are moving a hair’s breadth from the strings. You would have to "
      + "be very quiet indeed.",
  },
  Place {
    room: :hall,
    column: 0,
    floor: 2,
    scene: "The porter sleeps with his mouth open. You lift your feet.",
  },
  Place {
    room: :cloakroom,
    column: 1,
    floor: 2,
    scene: "There are seven coats now. The empty hook is labeled IRON, and someone is snoring next door.",
  },
  Place {
    room: :ballroom,
    column: 2,
    floor: 2,
    scene: "The orchestra turns out to be clockwork. It will play anything, for someone who has "
      + "both the key and the tune.",
  },
  Place {
    room: :orangery,
    column: 3,
    floor: 2,
    scene: "The trees stand about in the moonlight, like an audience.",
  },
  Place {
    room: :pantry,
    column: 4,
    floor: 2,
    scene: "The seven cups are still warm. They have been put down as far apart as the table allows.",
  },
]

const doors: List<Door> = [
  Door { outer: :gallery, inner: :armory },
  Door { outer: :dressing_room, inner: :library },
  Door { outer: :gallery, inner: :clock_room, lock: :needs(:iron_key) },
  Door { outer: :cloakroom, inner: :gallery, lock: :hidden },
  Door { outer: :ballroom, inner: :aviary, lock: :hidden },
  Door { outer: :pantry, inner: :music_room, lock: :hidden },
  Door { outer: :cloakroom, inner: :hall, lock: :needs(:silence) },
  Door { outer: :cloakroom, inner: :ballroom },
  Door { outer: :ballroom, inner: :orangery },
  Door { outer: :orangery, inner: :pantry },
]

const deeds: List<Deed> = [
  Deed {
    room: :armory,
    label: "Borrow the iron key",
    gains: :iron_key,
    story: "It is so cold that it seems to be ringing.",
  },
  Deed {
    room: :armory,
    label: "Give back the iron key",
    loses: :iron_key,
    story: "The gauntlet closes on it, one finger at a time.",
  },
  Deed {
    room: :cloakroom,
    label: "Give back the iron key",
    loses: :iron_key,
    story: "You hang it up. The feeling comes back into your hand.",
  },
  Deed {
    room: :clock_room,
    label: "Wind the clock back",
    needs: [:iron_key],
    teaches: :quarrel,
    story: "The hands spin through a year, and stop at the last inch of her candle.",
  },
  Deed {
    room: :aviary,
    label: "Swear to carry no iron",
    gains: :no_iron,
    story: "The Birdkeeper looks in your pockets anyway, just as she did when you were small.",
  },
  Deed {
    room: :aviary,
    label: "Borrow the nightingale",
    needs: [:no_iron],
    gains: :nightingale,
    story: "The bird steps onto your shoulder, and begins at once on her scales.",
  },
  Deed {
    room: :aviary,
    label: "Take back your oath",
    loses: :no_iron,
    story: "“People do,” says the Birdkeeper.",
  },
  Deed {
    room: :orangery,
    label: "Listen to the nightingale",
    needs: [:nightingale, :no_iron],
    teaches: :sleep_talk,
    story: "She sings one word over and over, in seven voices that are all the same.",
  },
  Deed {
    room: :orangery,
    label: "Let the nightingale go",
    loses: :nightingale,
    story: "She picks the highest branch. The quiet closes over your head.",
  },
  Deed {
    room: :music_room,
    label: "Swear silence, and listen",
    gains: :silence,
    teaches: :harp,
    story: "When even your heart has lowered its voice, you hear the tune, and the words to it.",
  },
  Deed {
    room: :music_room,
    label: "Take back your oath",
    loses: :silence,
    story: "You cough. The Harpist winces, and lets you off.",
  },
  Deed {
    room: :ballroom,
    label: "Wind up the orchestra",
    needs: [:iron_key],
    recalls: [:harp],
    teaches: :last_verse,
    story: "You set the pins to the Harpist’s tune. Muted, it plays on past where she always stops.",
  },
]
