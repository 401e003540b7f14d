// The second night is about promises. Either could be broken, but only one is worth keeping.
import ../rules/palace { Deed, Door, Mirror, Palace, Place }
import ./chapter { Chapter }

pub const night = Chapter {
  title: "The Last Dance",
  opening: "The second candle is taller, and the palace has grown to match. Somewhere below, an "
    + "orchestra is tuning. There are people awake tonight, and they will want things.",
  ending: "She danced until dawn, and she left at midnight, and an hour ago she had her hand on your "
    + "shoulder and did not know you. You are beginning to see how that could be done.",
  palace: Palace { places, doors, deeds, wax: 28, memories_needed: 2 },
  least_wax: 20,
}

const places: List<Place> = [
  Place {
    room: :guest_room,
    column: 2,
    floor: 0,
    mirror: Mirror { left: :salon, right: :map_room },
    scene: "The mirror has been busy. On the left, a woman in red is fanning herself. On the right, "
      + "a woman in a sea captain’s coat is ruling a line across an ocean.",
  },
  Place {
    room: :salon,
    column: 1,
    floor: 0,
    scene: "The Lady is masked to the lips. “The balcony? That’s for my partners,” she says, and "
      + "holds out a card on which only the last dance is free.",
  },
  Place {
    room: :balcony,
    column: 0,
    floor: 0,
    scene: "The lake lies below, a year behind with its reflections. Someone has left a telescope "
      + "pointing down.",
  },
  Place {
    room: :map_room,
    column: 3,
    floor: 0,
    scene: "The Captain keeps her hat low. “Nobody sees my clocks but my crew. Stand up with me for "
      + "the last dance, and I’ll call you crew.”",
  },
  Place {
    room: :clock_room,
    column: 4,
    floor: 0,
    scene: "Every clock says midnight, each for a different port. The gatekeeper’s log lies open "
      + "beneath the largest.",
  },
  Place {
    room: :gallery,
    column: 1,
    floor: 1,
    scene: "In every portrait the sitter has just turned away. A card in one frame says that the "
      + "Lady never dances with anyone. She only likes to be asked.",
  },
  Place {
    room: :ballroom,
    column: 2,
    floor: 1,
    scene: "The floor is empty, and the orchestra has its bows lifted. The Captain is in the "
      + "doorway, pulling off one glove.",
  },
  Place {
    room: :cloakroom,
    column: 3,
    floor: 1,
    scene: "Ilse’s coat is still here. So is a second, with the same darn at the elbow.",
  },
  Place {
    room: :hall,
    column: 4,
    floor: 1,
    scene: "The gate has moved in the night, but it has not got any wider.",
  },
]

const doors: List<Door> = [
  Door { outer: :salon, inner: :balcony, lock: :needs(:lady_dance) },
  Door { outer: :map_room, inner: :clock_room, lock: :needs(:captain_dance) },
  Door { outer: :gallery, inner: :salon, lock: :hidden },
  Door { outer: :cloakroom, inner: :map_room, lock: :hidden },
  Door { outer: :ballroom, inner: :gallery },
  Door { outer: :ballroom, inner: :cloakroom },
  Door { outer: :hall, inner: :cloakroom },
]

const deeds: List<Deed> = [
  Deed {
    room: :salon,
    label: "Promise her the last dance",
    gains: :lady_dance,
    story: "She writes your name without asking what it is, and unlatches the balcony.",
  },
  Deed {
    room: :salon,
    label: "Beg off the dance",
    loses: :lady_dance,
    story: "“Oh, good,” says the Lady, rubbing you out. “If anyone danced it, the ball would be over.”",
  },
  Deed {
    room: :balcony,
    label: "Look through the telescope",
    teaches: :red_dress,
    story: "In the water every window is blazing, and it is the night of the ball.",
  },
  Deed {
    room: :map_room,
    label: "Promise her the last dance",
    gains: :captain_dance,
    story: "You shake on it. She offers the wrong hand, and so, from old habit, do you.",
  },
  Deed {
    room: :map_room,
    label: "Beg off the dance",
    loses: :captain_dance,
    story: "“Pity,” says the Captain. “I had something to ask you. It was on the tip of my tongue.”",
  },
  Deed {
    room: :clock_room,
    label: "Read the log",
    teaches: :midnight,
    story: "You turn back three hundred and sixty-six pages.",
  },
  Deed {
    room: :ballroom,
    label: "Dance, and ask which is true",
    needs: [:captain_dance],
    recalls: [:red_dress, :midnight],
    teaches: :scar,
    story: "“Did she stay, or did she sail?” you ask. “Yes,” says the Captain, and turns you under "
      + "her arm.",
  },
]
