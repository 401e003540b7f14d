// The rooms as they're dreamed. A room may have any neighbors, so its words speak only of what's in
// it, and of nobody but whoever lives there.
import ../rules/memories { Memory }
import ../rules/rooms { Room }

// The memory that a room can hold. `yields` begins a sentence that ends "only for one who…".
pub data Discovery { memory: Memory, clue: Text, yields: Text, label: Text, story: Text }

// A dream uses one of the `scenes`. The `perch` is where things are found and left.
pub data Setting { room: Room, scenes: List<Text>, perch: Text, discovery: Discovery? = none }

pub fn setting_of(room: Room) -> read Setting {
  settings.first_where(setting => setting.room == room) else panic("no dream has this room")
}

// These can be in any room, so that one room can hold two memories.
pub const keepsakes: List<Discovery> = [
  Discovery {
    memory: :lullaby,
    clue: "A music box has been left PERCH.",
    yields: "It will play",
    label: "Wind the music box",
    story: "It starts before you have touched it, like someone who has been waiting to speak.",
  },
  Discovery {
    memory: :diary,
    clue: "A diary lies face down PERCH.",
    yields: "It will turn over",
    label: "Read the diary",
    story: "You can never read in dreams. This you can read.",
  },
  Discovery {
    memory: :stub,
    clue: "There is a small tin PERCH, too hot to have been there long.",
    yields: "It will open",
    label: "Open the tin",
    story: "Inside is the very end of a candle, with a thumbprint in it.",
  },
  Discovery {
    memory: :midnight,
    clue: "A pocket watch has stopped PERCH.",
    yields: "It will go",
    label: "Wind the pocket watch",
    story: "Both hands are straight up. It ticks like hoofs, going away.",
  },
]

pub const settings: List<Setting> = [
  Setting {
    room: :guest_room,
    scenes: [
      "The bed has been slept in. It is, in fact, still being slept in, and you tiptoe.",
      "The wardrobe is full of tomorrow’s weather.",
      "Your slippers have gone on ahead.",
    ],
    perch: "on the pillow",
  },
  Setting {
    room: :hall,
    scenes: [
      "The gate is as narrow as ever. Over it is carved ONE GUEST FELL ASLEEP. ONE MAY WAKE.",
      "Through the bars of the gate you can see morning, a long way off, doing up its boots.",
      "The gate is counting under its breath. It never gets past one.",
    ],
    perch: "at the foot of a pillar",
  },
  Setting {
    room: :nursery,
    scenes: [
      "The rocking horse is out of breath, and there is grass on its rockers.",
      "Everything is the size that it was when you were four.",
    ],
    perch: "on the rocking horse’s saddle",
    discovery: Discovery {
      memory: :lullaby,
      clue: "On the sill is a music box.",
      yields: "It will play",
      label: "Wind the music box",
      story: "Three turns, and it plays a tune that only two people living could know.",
    },
  },
  Setting {
    room: :library,
    scenes: [
      "The books are breathing, slowly, shelf by shelf.",
      "Every book you open is about someone opening a book, and getting nowhere.",
    ],
    perch: "on the lectern",
    discovery: Discovery {
      memory: :diary,
      clue: "One volume has no dust on it: a diary.",
      yields: "It will open",
      label: "Read the diary",
      story: "The ink is smeared from left to right. Your sister never did learn to lift her hand.",
    },
  },
  Setting {
    room: :cloakroom,
    scenes: [
      "A hundred coats turn their collars to watch you go by.",
      "It has been snowing in here, but only on the shoulders of the coats.",
    ],
    perch: "on the lid of the trunk",
    discovery: Discovery {
      memory: :diary,
      clue: "Ilse’s coat has a diary in its pocket.",
      yields: "The pocket will unbutton",
      label: "Look in Ilse’s pocket",
      story: "The pages are soft with being carried. You know the hand before you know the words.",
    },
  },
  Setting {
    room: :pantry,
    scenes: [
      "The jars are labeled with the days of last year. Most are still full.",
      "Something is rising under a cloth, and has been since you were born.",
    ],
    perch: "on the draining board",
    discovery: Discovery {
      memory: :quarrel,
      clue: "Seven cups stand as far apart as the table allows.",
      yields: "Their leaves will settle",
      label: "Read the tea leaves",
      story: "Every cup shows the same room, from a different chair, and nobody is looking up.",
    },
  },
  Setting {
    room: :salon,
    scenes: [
      "The Lady is fanning herself, and the wallpaper ripples.",
      "The Lady is masked to the lips. She has been expecting someone taller.",
    ],
    perch: "on the sofa",
    discovery: Discovery {
      memory: :red_dress,
      clue: "Her red hem is worn to threads.",
      yields: "She will explain",
      label: "Ask about her hem",
      story: "“Eleven hours without sitting down,” she says, and shows you the step.",
    },
  },
  Setting {
    room: :balcony,
    scenes: [
      "The lake lies below, and also, tonight, above.",
      "The stars have come down to the rail, like gulls, hoping to be fed.",
    ],
    perch: "on the rail",
    discovery: Discovery {
      memory: :red_dress,
      clue: "The telescope is pointing at the water.",
      yields: "It will focus",
      label: "Look through the telescope",
      story: "In the water every window is blazing, and it is the night of the ball.",
    },
  },
  Setting {
    room: :map_room,
    scenes: [
      "The Captain is ruling a line across an ocean, which keeps getting her sleeve wet.",
      "The Captain has found this room on the chart, and marked it DOUBTFUL.",
    ],
    perch: "on top of the globe",
    discovery: Discovery {
      memory: :scar,
      clue: "She keeps one glove buttoned.",
      yields: "It will come off",
      label: "Ask to see her hand",
      story: "She pulls at each finger in turn, and holds her hand to your candle.",
    },
  },
  Setting {
    room: :clock_room,
    scenes: [
      "Every clock says a different time, and each is sure.",
      "The clocks have stopped to listen. When you stand still, they go on.",
    ],
    perch: "under the pendulum",
    discovery: Discovery {
      memory: :midnight,
      clue: "A log lies open beneath the largest.",
      yields: "Its ink will hold still",
      label: "Read the log",
      story: "You turn back three hundred and sixty-six pages.",
    },
  },
  Setting {
    room: :gallery,
    scenes: [
      "In every portrait, the sitter has just stepped out for a moment.",
      "The portraits are asleep in their frames. One of them snores.",
    ],
    perch: "on the bench",
    discovery: Discovery {
      memory: :quarrel,
      clue: "The widest canvas is under a sheet.",
      yields: "The sheet will lift",
      label: "Lift the sheet",
      story: "Seven women around one inch of candle, each with her hands behind her back.",
    },
  },
  Setting {
    room: :ballroom,
    scenes: [
      "The floor is ankle deep in last year’s music.",
      "The chandeliers are waltzing, slowly, with nobody to tell them not to.",
    ],
    perch: "on the piano",
    discovery: Discovery {
      memory: :last_verse,
      clue: "A clockwork orchestra has its bows lifted.",
      yields: "It will strike up",
      label: "Wind up the orchestra",
      story: "It plays the tune that you know, and then goes on past where it always stops.",
    },
  },
  Setting {
    room: :parlor,
    scenes: [
      "The Sibyl answers your question, and then waits politely for you to think of it.",
      "The Sibyl is dreaming too. She says that you are in hers, and not the other way about.",
    ],
    perch: "on the tablecloth",
    discovery: Discovery {
      memory: :cards,
      clue: "Her cards lie face down.",
      yields: "They will turn",
      label: "Have the cards read",
      story: "She deals seven cards, left-handed, and each is the Fool.",
    },
  },
  Setting {
    room: :chapel,
    scenes: [
      "It smells of a flame that has just gone out.",
      "The pews are facing every way, like sheep.",
    ],
    perch: "on the front pew",
    discovery: Discovery {
      memory: :stub,
      clue: "There is something on the altar, under a cloth.",
      yields: "The cloth will lift",
      label: "Look at the altar",
      story: "Seven candlesticks, and one cold puddle of wax between them.",
    },
  },
  Setting {
    room: :theater,
    scenes: [
      "The Puppeteer is untangling a string that seems to go up a very long way.",
      "The Puppeteer waves, and you find that you have already waved back.",
    ],
    perch: "on the edge of the stage",
    discovery: Discovery {
      memory: :puppets,
      clue: "The bill says THE GIRL WHO WOULDN’T CHOOSE.",
      yields: "The curtain will rise",
      label: "Watch the play",
      story: "A wooden girl runs at a sheet of tinfoil. By the end, the strings are in a dreadful "
        + "knot.",
    },
  },
  Setting {
    room: :cistern,
    scenes: [
      "The Ferrywoman is bailing the water back into her boat.",
      "The Ferrywoman is rowing hard, and the room goes by at a good pace.",
    ],
    perch: "in the bow of the boat",
    discovery: Discovery {
      memory: :midnight,
      clue: "She remembers every passenger.",
      yields: "She will name them",
      label: "Ask about her passengers",
      story: "“One in dancing shoes,” she says. “The clocks were all striking.”",
    },
  },
  Setting {
    room: :jetty,
    scenes: [
      "The tide is out, and has left a note.",
      "The planks go on a good way farther than the water does.",
    ],
    perch: "on a mooring post",
    discovery: Discovery {
      memory: :midnight,
      clue: "A bell hangs here, with an echo still in it.",
      yields: "It will ring",
      label: "Ring the bell",
      story: "Twelve strokes, a year old. Then wheels, and a voice that you would know anywhere.",
    },
  },
  Setting {
    room: :orangery,
    scenes: [
      "The trees stand about in the moonlight, like an audience.",
      "The oranges are lit from inside, and go out one by one as you look at them.",
    ],
    perch: "in the fork of a tree",
    discovery: Discovery {
      memory: :sleep_talk,
      clue: "A wild nightingale sits in the highest branch.",
      yields: "She will sing",
      label: "Listen to the wild nightingale",
      story: "She sings one word over and over, in seven voices that are all the same.",
    },
  },
  Setting {
    room: :armory,
    scenes: [
      "The suit of armor is lying down, when you aren’t looking.",
      "The pikes have come into leaf.",
    ],
    perch: "in an upturned shield",
    discovery: Discovery {
      memory: :stub,
      clue: "A thread of smoke is coming from one helmet.",
      yields: "Its visor will lift",
      label: "Lift the visor",
      story: "Inside, kept from every draft and far too late, is a quarter inch of wick.",
    },
  },
  Setting {
    room: :aviary,
    scenes: [
      "The Birdkeeper is teaching the cages to fly.",
      "The Birdkeeper is covered in sparrows, and doesn’t like to move.",
    ],
    perch: "in an open cage",
    discovery: Discovery {
      memory: :sleep_talk,
      clue: "Her oldest nightingale repeats what is said at night.",
      yields: "The bird will talk",
      label: "Listen to the old nightingale",
      story: "The bird shuts her eyes, and murmurs, and turns over. She does it seven times.",
    },
  },
  Setting {
    room: :dressing_room,
    scenes: [
      "The gowns are trying one another on.",
      "Behind the screen, a corset is letting itself out.",
    ],
    perch: "on the dressing table",
    discovery: Discovery {
      memory: :red_dress,
      clue: "One hatbox has red silk caught in its lid.",
      yields: "It will open",
      label: "Open the hatbox",
      story: "The dress is still warm, and there is dew on its hem.",
    },
  },
  Setting {
    room: :music_room,
    scenes: [
      "The Harpist’s fingers are moving a hair’s breadth from the strings.",
      "The Harpist is stringing her harp with rain.",
    ],
    perch: "on the music stand",
    discovery: Discovery {
      memory: :harp,
      clue: "She has one tune that nobody has heard.",
      yields: "She will play it",
      label: "Listen to the Harpist",
      story: "It is hardly louder than breathing, and it has words.",
    },
  },
]
