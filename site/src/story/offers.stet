// What each self is offered, and the words in which a move is refused.
import ../rules/night { Move, Night, Turn, can_act }
import ../rules/palace { Palace }
import ../rules/refusal { Refusal }
import ../rules/ties { Conflict, Tie, contradicts }
import ./chronicle { Chronicle }

// An offer that has an `obstacle` is shown so that the reader knows what to look for.
pub data Offer { turn: Turn, label: Text, obstacle: Text? }

spec fn is_worth_pressing(palace: Palace, told: Chronicle, turn: Turn) -> Bool {
  told.night.refusal_of(palace, turn) is none | some(:conflicts(_))
}

spec fn is_open(offered: [Offer], turn: Turn) -> Bool {
  any offer in offered { offer.turn == turn and offer.obstacle is none }
}

pub fn offers(palace: Palace, told: Chronicle, who: Int) -> List<Offer> {
  // Every move that the rules allow this self is offered, with nothing in its way. So is a reunion
  // that they'd refuse for a conflict, or the reader would never hear it named.
  claim every move: Move {
    if is_worth_pressing(palace, told, Turn { who, move }) { is_open(result, Turn { who, move }) }
  }

  // Every offer is this self's, and any other has an obstacle.
  claim every offer in result {
    offer.turn.who == who
      and (offer.obstacle is none) == is_worth_pressing(palace, told, offer.turn)
  }

  if told.night.is_over() { return [] }

  var found = List<Offer>()
  moves = told.night.moves_to_try(palace, who)
  for at, move in moves {
    invariant every done in moves[..at] {
      if is_worth_pressing(palace, told, Turn { who, move: done }) {
        is_open(found, Turn { who, move: done })
      }
    }

    turn = Turn { who, move }
    obstacle: Text? = match told.night.refusal_of(palace, turn) {
      some(:door_is_hidden) => continue
      // Two selves may always try to rejoin, and are then told what's between them.
      none | some(:conflicts(_)) => none
      some(refusal) => explain(palace, refusal)
    }

    found.push(Offer { turn, label: label(palace, told, move), obstacle })
  }

  found
}

pub fn label(palace: Palace, told: Chronicle, move: Move) -> Text {
  match move {
    :walk(to) => "Go to the {to.title}"
    :step(side) => "Step {side.name}"
    :step_both_ways => "Step both ways"
    :perform(number) => palace.deeds[number].label
    :rejoin(other) => "Rejoin {told.columns[other].voice.title}"
    :leave => "Leave the palace"
  }
}

pub fn explain(palace: Palace, refusal: Refusal) -> Text {
  match refusal {
    :too_little_wax => "There isn’t enough wax."
    :lacks(tie) => "Only for one who {tie.account}."
    :does_not_know(memory) => "You would have to remember “{memory.title}”."
    :already_bound(conflict) => "Not for one who {conflict.mine.account}."
    :still_divided => "Only one may go out. Rejoin your other selves."
    :too_few_memories => "You need {palace.memories_needed} true memories."
    :night_is_over | :impossible | :door_is_hidden | :apart | :conflicts(_) => "That can’t be done."
  }
}

spec fn are_together(night: Night, who: Int, other: Int) -> Bool {
  can_act(night, who)
    and can_act(night, other)
    and who != other
    and night.selves[who].room == night.selves[other].room
}

// Whether the sentence sets a tie of one self against a tie of the other, each under its own name.
spec fn names_both(
  sentence: Str,
  told: Chronicle,
  who: Int,
  other: Int,
  mine: Tie,
  theirs: Tie,
) -> Bool {
  (me, them) = (told.columns[who].voice.title, told.columns[other].voice.title)
  sentence == "{me} {mine.account}, but {them} {theirs.account}. {mine.matter.reason}"
}

// A sentence for each thing that stops this turn's two selves from rejoining.
pub fn quarrel(palace: Palace, told: Chronicle, turn: Turn) -> List<Text> {
  // Nothing is laid at a self's door unless it's true of that self.
  claim every sentence in result {
    turn.move is :rejoin(other) and any mine in told.night.selves[turn.who].ties {
      any theirs in told.night.selves[other].ties {
        contradicts(mine, theirs) and names_both(sentence, told, turn.who, other, mine, theirs)
      }
    }
  }

  // Two selves who meet hear of everything that's between them.
  claim if turn.move is :rejoin(other) and are_together(told.night, turn.who, other) {
    every mine in told.night.selves[turn.who].ties {
      every theirs in told.night.selves[other].ties {
        if contradicts(mine, theirs) {
          any sentence in result { names_both(sentence, told, turn.who, other, mine, theirs) }
        }
      }
    }
  }

  :rejoin(other) = turn.move else return []
  some(:conflicts(found)) = told.night.refusal_of(palace, turn) else return []
  found.map(conflict => {
    name_conflict(told.columns[turn.who].voice.title, told.columns[other].voice.title, conflict)
  })
}

fn name_conflict(me: Str, them: Str, conflict: Conflict) -> Text {
  "{me} {conflict.mine.account}, but {them} {conflict.theirs.account}. {conflict.mine.matter.reason}"
}

// The names of the selves who have something that contradicts this tie.
pub fn objectors(told: Chronicle, tie: Tie) -> List<Text> {
  claim every who, guest in told.night.selves {
    result.has(told.columns[who].voice.title) == any held in guest.ties { contradicts(held, tie) }
  }

  claim every name in result {
    any column in told.columns { column.voice.title == name }
  }

  var names = List<Text>()
  for who, guest in told.night.selves {
    if guest.ties.any(held => contradicts(held, tie)) { names.push(told.columns[who].voice.title) }
  }

  names
}
