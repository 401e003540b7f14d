// A small palace in which four selves soon meet, and a way to play any night at random.
import random
import ../nights/chapter { Chapter }
import ../rules/night { Move, Night, Turn }
import ../rules/palace { Deed, Mirror, Palace, Place }
import ../rules/rooms { Room }

fn place(room: Room, mirror: Mirror? = none) -> Place {
  Place { room, column: 0, floor: 0, scene: room.title, mirror }
}

pub fn deed(label: Str) -> Deed { Deed { room: :hall, label, story: label } }

pub const crowded = Chapter {
  title: "A Crowd",
  opening: "",
  ending: "",
  least_wax: 0,
  palace: Palace {
    places: [
      place(:guest_room, mirror: Mirror { left: :salon, right: :gallery }),
      place(:salon, mirror: Mirror { left: :hall, right: :hall }),
      place(:gallery, mirror: Mirror { left: :hall, right: :hall }),
      place(:hall),
    ],
    doors: [],
    deeds: [
      Deed { ..deed("Take brass"), gains: :brass_key, teaches: :lullaby },
      Deed { ..deed("Take silver"), gains: :silver_key, teaches: :diary },
      Deed { ..deed("Drop brass"), loses: :brass_key },
      Deed { ..deed("Drop silver"), loses: :silver_key },
    ],
    wax: 40,
    memories_needed: 2,
  },
}

// This brings Amber, Jade, Rose and Iris to the hall, in that order.
pub const four_meet: List<Turn> = [0, 0, 2].map(who => Turn { who, move: :step_both_ways })

// Every move that can be spelled tonight. It doesn't ask `moves_to_try`, so it can check that.
pub fn every_move(palace: Palace, night: Night) -> List<Move> {
  var moves: List<Move> = [:step_both_ways, :step(:left), :step(:right), :leave]
  for room in Room.all { moves.push(:walk(room)) }
  for number in 0..palace.deeds.size { moves.push(:perform(number)) }
  for other in 0..night.selves.size { moves.push(:rejoin(other)) }
  moves
}

fn allowed_turns(palace: Palace, night: Night) -> List<Turn> {
  var turns = List<Turn>()
  for who in 0..night.selves.size {
    for move in every_move(palace, night) { turns.push(Turn { who, move }) }
  }

  turns.filter(turn => night.refusal_of(palace, turn) is none)
}

// Goes on from `start` at random, until the rules allow no self any action.
pub fn play_out(palace: Palace, start: [Turn], edit dice: random.Rng) -> List<Turn> {
  var night = Night(palace), turns = start.list()
  for turn in start { night.act(palace, turn) }
  loop {
    open = allowed_turns(palace, night)
    if open.is_empty() { return turns }
    turn = open[dice.below(open.size)]
    night.act(palace, turn)
    turns.push(turn)
  }
}

// Takes up to 40 turns. It never steps just one way, so that there are selves to mix up.
pub fn wander(palace: Palace, edit dice: random.Rng) -> List<Turn> {
  var night = Night(palace), turns = List<Turn>()
  for _ in 0..dice.below(41) {
    open = allowed_turns(palace, night).filter(turn => turn.move is not :step(_))
    if open.is_empty() { break }
    turn = open[dice.below(open.size)]
    night.act(palace, turn)
    turns.push(turn)
  }

  turns
}
