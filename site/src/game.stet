// The page's state. It keeps only the turns that were taken, and derives the rest.
import ./nights/two_keys
import ./rules/night { Turn }
import ./story/chronicle { tell }
import ./story/offers { quarrel }

var turns: List<Turn> = []

// This is the reunion that was just refused, until something else happens.
pub var refused: Turn? = none

pub live chapter = two_keys.night
pub live told = tell(@chapter, @turns)
pub live conflicts = @refused.map(turn => quarrel(@chapter.palace, @told, turn)) else []

pub fn play(turn: Turn) {
  if @told.night.refusal_of(@chapter.palace, turn) is not none {
    @refused = turn
    return
  }

  set_turns(@told.turns + [turn])
}

pub fn turn_back() {
  set_turns(@told.turns[..max(@told.turns.size - 1, 0)].list())
}

pub fn relight() { set_turns([]) }

fn set_turns(take taken: List<Turn>) {
  @turns = taken
  @refused = none
}
