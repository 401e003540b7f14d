// A small palace in which four selves soon meet.
import ../nights/chapter { Chapter }
import ../rules/night { Turn }
import ../rules/palace { Deed, Mirror, Palace, Place }
import ../rules/rooms { Room }

fn place(room: Room, mirror: Mirror? = none) -> Place {
  Place { room, column: 0, floor: 0, scene: room.title, mirror }
}

pub fn deed(label: Str) -> Deed { Deed { room: :hall, label, story: label } }

pub const crowded = Chapter {
  title: "A Crowd",
  opening: "",
  ending: "",
  least_wax: 0,
  palace: Palace {
    places: [
      place(:guest_room, mirror: Mirror { left: :salon, right: :gallery }),
      place(:salon, mirror: Mirror { left: :hall, right: :hall }),
      place(:gallery, mirror: Mirror { left: :hall, right: :hall }),
      place(:hall),
    ],
    doors: [],
    deeds: [
      Deed { ..deed("Take brass"), gains: :brass_key, teaches: :lullaby },
      Deed { ..deed("Take silver"), gains: :silver_key, teaches: :diary },
      Deed { ..deed("Drop brass"), loses: :brass_key },
      Deed { ..deed("Drop silver"), loses: :silver_key },
    ],
    wax: 40,
    memories_needed: 2,
  },
}

// This brings Amber, Jade, Rose and Iris to the hall, in that order.
pub const four_meet: List<Turn> = [0, 0, 2].map(who => Turn { who, move: :step_both_ways })
