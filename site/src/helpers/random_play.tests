// Ways to play any night or dream at random.
import random
import ../rules/night { Move, Night, Turn }
import ../rules/palace { Palace }
import ../rules/rooms { Room }

// Every move that can be spelled tonight. It doesn't ask `moves_to_try`, so it can check that.
pub fn every_move(palace: Palace, night: Night) -> List<Move> {
  var moves: List<Move> = [:step_both_ways, :step(:left), :step(:right), :leave]
  for room in Room.all { moves.push(:walk(room)) }
  for number in 0..palace.deeds.size { moves.push(:perform(number)) }
  for other in 0..night.selves.size { moves.push(:rejoin(other)) }
  moves
}

fn allowed_turns(palace: Palace, night: Night) -> List<Turn> {
  var turns = List<Turn>()
  for who in 0..night.selves.size {
    for move in every_move(palace, night) { turns.push(Turn { who, move }) }
  }

  turns.filter(turn => night.refusal_of(palace, turn) is none)
}

// Goes on from `start` at random, until the rules allow no self any action.
pub fn play_out(palace: Palace, start: [Turn], edit dice: random.Rng) -> List<Turn> {
  var night = Night(palace), turns = start.list()
  for turn in start { night.act(palace, turn) }
  loop {
    open = allowed_turns(palace, night)
    if open.is_empty() { return turns }
    turn = open[dice.below(open.size)]
    night.act(palace, turn)
    turns.push(turn)
  }
}

// Takes up to 40 turns. It never steps just one way, so that there are selves to mix up.
pub fn wander(palace: Palace, edit dice: random.Rng) -> List<Turn> {
  var night = Night(palace), turns = List<Turn>()
  for _ in 0..dice.below(41) {
    open = allowed_turns(palace, night).filter(turn => turn.move is not :step(_))
    if open.is_empty() { break }
    turn = open[dice.below(open.size)]
    night.act(palace, turn)
    turns.push(turn)
  }

  turns
}
