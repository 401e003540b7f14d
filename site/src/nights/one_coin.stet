// On the third night, one bargain can't be undone. Two selves can also agree by both striking it.
import ../rules/palace { Deed, Door, Mirror, Palace, Place }
import ./chapter { Chapter }

pub const night = Chapter {
  title: "One Coin, Spent Twice",
  opening: "Tonight everything in the palace has a price, and you have a single coin. It occurs to "
    + "you that in a moment you could have it in two pockets.",
  ending: "Seven cups, seven candlesticks. The Lady, the Captain, the Sibyl, the rest of them: you "
    + "have been looking for your sister in a house where there is nobody else.",
  palace: Palace { places, doors, deeds, wax: 30, memories_needed: 2, brought: :coin },
  least_wax: 22,
}

const places: List<Place> = [
  Place {
    room: :guest_room,
    column: 2,
    floor: 0,
    mirror: Mirror { left: :parlor, right: :theater },
    scene: "On the left of the glass, a hand is dealing cards. On the right, a hand is working "
      + "strings. It looks very like the same hand.",
  },
  Place {
    room: :parlor,
    column: 1,
    floor: 0,
    scene: "“A coin for the past,” says the Sibyl, “and your money back if you don’t care for it.” "
      + "Behind her is a chapel, which nobody may enter without a veil.",
  },
  Place {
    room: :chapel,
    column: 0,
    floor: 0,
    scene: "It smells of a flame that has just gone out, and has smelled so for a year.",
  },
  Place {
    room: :theater,
    column: 3,
    floor: 0,
    scene: "The bill says THE GIRL WHO WOULDN’T CHOOSE. The Puppeteer rattles her hat at you, "
      + "though she seems ashamed of the play.",
  },
  Place {
    room: :cloakroom,
    column: 4,
    floor: 0,
    scene: "The cloakroom has come upstairs. Over Ilse’s coats, someone has hung a black veil.",
  },
  Place {
    room: :cistern,
    column: 3,
    floor: 1,
    scene: "Black water lies between you and the rest of the house. “One coin,” says the "
      + "Ferrywoman. “It goes in the water, so don’t ask for it back.”",
  },
  Place {
    room: :jetty,
    column: 2,
    floor: 1,
    scene: "A bell, a lantern and a slot for fares. The slot doesn’t ask whether you mean to cross.",
  },
  Place {
    room: :orangery,
    column: 1,
    floor: 1,
    scene: "Each tree has been grafted with six others, and none of them will agree to flower.",
  },
  Place {
    room: :hall,
    column: 0,
    floor: 1,
    scene: "The gate doesn’t want money. It only wants you to add up.",
  },
]

const doors: List<Door> = [
  Door { outer: :parlor, inner: :chapel, lock: :needs(:veil) },
  Door { outer: :theater, inner: :cloakroom },
  Door { outer: :hall, inner: :chapel, lock: :hidden },
  Door { outer: :orangery, inner: :parlor, lock: :hidden },
  Door { outer: :cistern, inner: :theater, lock: :hidden },
  Door { outer: :cistern, inner: :jetty, lock: :needs(:paid_ferry) },
  Door { outer: :orangery, inner: :jetty },
  Door { outer: :hall, inner: :orangery },
]

const deeds: List<Deed> = [
  Deed {
    room: :parlor,
    label: "Pay the Sibyl",
    loses: :coin,
    gains: :paid_sibyl,
    teaches: :cards,
    story: "She deals seven cards, left-handed, and each is the Fool.",
  },
  Deed {
    room: :parlor,
    label: "Ask for your coin back",
    loses: :paid_sibyl,
    gains: :coin,
    story: "“Nobody ever cares for it,” she says. She can’t take back what you heard.",
  },
  Deed {
    room: :theater,
    label: "Pay the Puppeteer",
    loses: :coin,
    gains: :paid_puppeteer,
    teaches: :puppets,
    story: "A wooden girl runs at a tinfoil mirror. By the end, the strings are in a dreadful knot.",
  },
  Deed {
    room: :theater,
    label: "Ask for your coin back",
    loses: :paid_puppeteer,
    gains: :coin,
    story: "“That’s fair,” says the Puppeteer. “It hasn’t got an ending.”",
  },
  Deed {
    room: :cloakroom,
    label: "Borrow the veil",
    gains: :veil,
    story: "Through it, your one flame has seven small companions.",
  },
  Deed {
    room: :cistern,
    label: "Pay the ferry",
    loses: :coin,
    gains: :paid_ferry,
    story: "The coin takes a long time to stop shining. That is one thing that will stay done.",
  },
  Deed {
    room: :jetty,
    label: "Pay the ferry",
    loses: :coin,
    gains: :paid_ferry,
    story: "You pay for a crossing that somebody must have made. Far below, a coin lands on itself.",
  },
  Deed {
    room: :chapel,
    label: "Look at the altar",
    teaches: :stub,
    story: "Seven candlesticks, and one cold puddle of wax between them.",
  },
]
