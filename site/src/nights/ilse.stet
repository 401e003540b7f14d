// The last night has four selves, and the order in which they rejoin decides how much wax is left.
import ../rules/palace { Deed, Door, Mirror, Palace, Place }
import ./chapter { Chapter }

pub const night = Chapter {
  title: "Ilse",
  opening: "It is the night of the masquerade again, and all seven of her are awake. You know how "
    + "this is done now. The only thing left is to show her.",
  ending: "The gate lets out one person, and considers, and lets out another. She has sawdust in her "
    + "hair and a feather on her red sleeve, and she is furious with you, and she has taken your "
    + "arm. “I remember all of it,” Ilse says. It is getting light. She blows out the candle.",
  palace: Palace { places, doors, deeds, wax: 42, memories_needed: 3 },
  least_wax: 33,
}

const places: List<Place> = [
  Place {
    room: :guest_room,
    column: 2,
    floor: 0,
    mirror: Mirror { left: :salon, right: :map_room },
    scene: "You have made the bed, and left nothing in the wardrobe. In the glass, the Lady and "
      + "the Captain are each holding out a mask.",
  },
  Place {
    room: :salon,
    column: 1,
    floor: 0,
    scene: "“Nobody goes down barefaced,” says the Lady. “Be the Sun. You were always the one "
      + "that people were glad to see.”",
  },
  Place {
    room: :map_room,
    column: 3,
    floor: 0,
    scene: "“Nobody goes down barefaced,” says the Captain. “Be the Moon. You were always the one "
      + "who turned up late.”",
  },
  Place {
    room: :parlor,
    column: 0,
    floor: 1,
    scene: "“I see you staying here forever,” says the Sibyl, who has not looked at the cards. “If "
      + "you promised, the one downstairs might tell you why.”",
  },
  Place {
    room: :dressing_room,
    column: 1,
    floor: 1,
    mirror: Mirror { left: :parlor, right: :theater },
    scene: "The Sun looks back at you from the glass, with the Sibyl at one shoulder and the "
      + "Puppeteer at the other.",
  },
  Place {
    room: :theater,
    column: 2,
    floor: 1,
    scene: "“I’ve written an ending,” says the Puppeteer. “Two, in fact. I need a Sun and a Moon. "
      + "Masks in the hamper afterward.”",
  },
  Place {
    room: :gallery,
    column: 3,
    floor: 1,
    mirror: Mirror { left: :theater, right: :aviary },
    scene: "The portraits all face you at last, and they are all of her. The tallest frame has "
      + "only glass in it.",
  },
  Place {
    room: :aviary,
    column: 4,
    floor: 1,
    scene: "Every cage is open. “Say you’ll take me home,” says the Birdkeeper. “Then go and tell "
      + "the one in the boat. She won’t believe it from me.”",
  },
  Place {
    room: :music_room,
    column: 0,
    floor: 2,
    scene: "The Harpist has her hands in her lap. She won’t waste words on someone who is leaving.",
  },
  Place {
    room: :cloakroom,
    column: 1,
    floor: 2,
    scene: "You take down one of the seven coats, and then put it back. She will want to pick.",
  },
  Place {
    room: :ballroom,
    column: 2,
    floor: 2,
    scene: "They come in by seven doors, and stand along the walls, not looking at one another. "
      + "Whatever you have promised to one of them, the rest have heard.",
  },
  Place {
    room: :hall,
    column: 3,
    floor: 2,
    scene: "ONE GUEST CAME IN. It occurs to you that this has been true twice.",
  },
  Place {
    room: :cistern,
    column: 4,
    floor: 2,
    scene: "The Ferrywoman is bailing. She won’t waste words on someone who is staying.",
  },
]

const doors: List<Door> = [
  Door { outer: :salon, inner: :dressing_room, lock: :needs(:sun_mask) },
  Door { outer: :map_room, inner: :gallery, lock: :needs(:moon_mask) },
  Door { outer: :music_room, inner: :parlor, lock: :hidden },
  Door { outer: :ballroom, inner: :theater, lock: :hidden },
  Door { outer: :cistern, inner: :aviary, lock: :hidden },
  Door { outer: :music_room, inner: :cloakroom },
  Door { outer: :cloakroom, inner: :ballroom },
  Door { outer: :ballroom, inner: :hall },
  Door { outer: :hall, inner: :cistern },
]

const deeds: List<Deed> = bargains + undoings + discoveries

const bargains: List<Deed> = [
  Deed {
    room: :salon,
    label: "Put on the sun mask",
    gains: :sun_mask,
    story: "She ties the ribbon too tight, as she used to tie your hair.",
  },
  Deed {
    room: :map_room,
    label: "Put on the moon mask",
    gains: :moon_mask,
    story: "She ties the ribbon in a bowline.",
  },
  Deed {
    room: :parlor,
    label: "Promise to stay",
    gains: :stay,
    story: "It is alarming how much of you means it.",
  },
  Deed {
    room: :aviary,
    label: "Promise to take her home",
    gains: :go_home,
    story: "It is what you came to say. It sounds smaller than you expected.",
  },
]

const undoings: List<Deed> = [
  Deed {
    room: :theater,
    label: "Give back the sun mask",
    loses: :sun_mask,
    story: "The Sun sets in the hamper.",
  },
  Deed {
    room: :theater,
    label: "Give back the moon mask",
    loses: :moon_mask,
    story: "The Moon goes into the hamper, still smiling.",
  },
  Deed {
    room: :cloakroom,
    label: "Give back the sun mask",
    loses: :sun_mask,
    story: "You hang the Sun on a hook. The air is cool on your face.",
  },
  Deed {
    room: :cloakroom,
    label: "Give back the moon mask",
    loses: :moon_mask,
    story: "You hang the Moon on a hook, where it looks quite at home.",
  },
  Deed {
    room: :ballroom,
    label: "Say that you can’t stay",
    loses: :stay,
    story: "Three of them look at the floor. “I know,” says the Sibyl. “I did look at the cards.”",
  },
  Deed {
    room: :ballroom,
    label: "Say that you won’t make her go",
    loses: :go_home,
    story: "Three of them look at the floor. The Birdkeeper, unexpectedly, lets out a long breath.",
  },
]

const discoveries: List<Deed> = [
  Deed {
    room: :music_room,
    label: "Sit with the Harpist",
    needs: [:stay],
    teaches: :staying,
    story: "She makes room on the stool, and for once she plays out loud.",
  },
  Deed {
    room: :cistern,
    label: "Tell the Ferrywoman",
    needs: [:go_home],
    teaches: :going,
    story: "She goes on bailing for a while, though the boat is dry.",
  },
  Deed {
    room: :theater,
    label: "Play the Sun",
    needs: [:sun_mask],
    teaches: :forgiven,
    story: "You rise. The wooden girl runs to you with her arms out.",
  },
  Deed {
    room: :theater,
    label: "Play the Moon",
    needs: [:moon_mask],
    teaches: :unforgiven,
    story: "You rise. The wooden girl turns her back, and the Puppeteer isn’t touching the strings.",
  },
  Deed {
    room: :ballroom,
    label: "Offer her the candle",
    recalls: [:staying, :going, :forgiven, :unforgiven],
    gains: :her_choice,
    teaches: :whole,
    story: "You tell them all four things, in one voice, and you don’t come apart. The Captain lays "
      + "down her hat. The Lady tears up her card. Seven left hands reach for the candle.",
  },
]
