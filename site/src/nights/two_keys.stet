// The first night teaches the whole game: divide, learn, give something back, and rejoin.
import ../rules/palace { Deed, Door, Mirror, Palace, Place }
import ./chapter { Chapter }

pub const night = Chapter {
  title: "The Two Keys",
  opening: "A year ago your sister Ilse came to a ball at this palace, and she has not come home. "
    + "They have given you a bed under the roof, and one candle.",
  ending: "She was happy here, and she was wretched. You remember finding out each, in different "
    + "rooms and at the same moment, and neither will give way to the other. Tomorrow you will ask "
    + "for another candle.",
  palace: Palace { places, doors, deeds, wax: 20, memories_needed: 2 },
  least_wax: 13,
}

const places: List<Place> = [
  Place {
    room: :guest_room,
    column: 1,
    floor: 0,
    mirror: Mirror { left: :nursery, right: :library },
    scene: "A tall mirror faces the bed. In its left half there is a nursery, and in its right a "
      + "library. You find that you could go either way. You find that you needn’t choose.",
  },
  Place {
    room: :nursery,
    column: 0,
    floor: 0,
    scene: "A rocking horse is just coming to rest. On the sill is a music box, and a brass key "
      + "hangs by the door.",
  },
  Place {
    room: :library,
    column: 2,
    floor: 0,
    scene: "One book has no dust on it: a diary, with a silver clasp. Its key is marking the place "
      + "in an atlas.",
  },
  Place {
    room: :cloakroom,
    column: 0,
    floor: 1,
    scene: "A hundred coats, and Ilse’s among them. On the porter’s board there is one empty hook, "
      + "labeled BRASS.",
  },
  Place {
    room: :pantry,
    column: 2,
    floor: 1,
    scene: "Seven cups stand on the draining board, every one with its handle turned to the left.",
  },
  Place {
    room: :hall,
    column: 1,
    floor: 1,
    scene: "The gate is as narrow as a mirror. Over it is carved ONE GUEST CAME IN. ONE MAY GO OUT.",
  },
]

const doors: List<Door> = [
  Door { outer: :cloakroom, inner: :nursery, lock: :hidden },
  Door { outer: :pantry, inner: :library, lock: :hidden },
  Door { outer: :hall, inner: :cloakroom },
  Door { outer: :hall, inner: :pantry },
]

const deeds: List<Deed> = [
  Deed {
    room: :nursery,
    label: "Borrow the brass key",
    gains: :brass_key,
    story: "The key is warm, as if someone had only just let go of it.",
  },
  Deed {
    room: :nursery,
    label: "Wind the music box",
    needs: [:brass_key],
    teaches: :lullaby,
    story: "Three turns, and it plays a tune that only two people living could know.",
  },
  Deed {
    room: :nursery,
    label: "Give back the brass key",
    loses: :brass_key,
    story: "You hang the key by the door again. The horse nods.",
  },
  Deed {
    room: :cloakroom,
    label: "Give back the brass key",
    loses: :brass_key,
    story: "You hang the key on the porter’s hook, and feel a little easier to agree with.",
  },
  Deed {
    room: :library,
    label: "Borrow the silver key",
    gains: :silver_key,
    story: "The atlas falls open at the town where you were both born.",
  },
  Deed {
    room: :library,
    label: "Unlock the diary",
    needs: [:silver_key],
    teaches: :diary,
    story: "The ink is smeared from left to right. Your sister never did learn to lift her hand.",
  },
  Deed {
    room: :library,
    label: "Give back the silver key",
    loses: :silver_key,
    story: "You close the atlas on the key, at the same page.",
  },
]
