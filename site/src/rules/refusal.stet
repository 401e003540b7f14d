// The reasons for which the palace turns a move down.
import ./memories { Memory }
import ./ties { Conflict, Tie }

pub type Refusal =
  | night_is_over
  | too_little_wax
  // The move makes no sense here, as with a walk through a wall.
  | impossible
  | door_is_hidden
  | lacks(Tie)
  | does_not_know(Memory)
  // One self would be contradicting itself.
  | already_bound(Conflict)
  | apart
  | conflicts(List<Conflict>)
  | still_divided
  | too_few_memories
