// A night in progress: one candle, and all the selves who are burning it.
import json { Json }
import ./guest { Guest, agree, is_union, merge }
import ./memories { Memory }
import ./palace { Palace, Side, first_room, gate_room }
import ./refusal { Refusal }
import ./rooms { Room }
import ./ties { Conflict, Tie, contradicts }

// A deed is named by its position in the palace's list, and a self by its position in the night's.
pub type Move =
  | walk(to: Room)
  | step(side: Side)
  | step_both_ways
  | perform(deed: Int)
  | rejoin(other: Int)
  | leave

pub data Turn { who: Int, move: Move }
pub Turn is Json

// Stepping both ways is two steps.
pub fn Move.cost(self) -> Size {
  if self == :step_both_ways { 2 } else { 1 }
}

pub type Night {
  pub readonly wax: Size,
  pub readonly selves: List<Guest>,
  pub readonly has_left: Bool = false,
}
  claim @selves.size >= 1
  // Only one whole person ever leaves, and with several memories.
  claim if @has_left { @selves.size == 1 and @selves[0].memories.size >= 2 }

pub fn Night.new(palace: Palace) -> Night {
  // A night begins with a whole candle, and one self who knows nothing and has only what it
  // brought.
  claim result.wax == palace.wax and not result.has_left and result.selves.size == 1
  claim result.selves[0].room == first_room
  claim result.selves[0].memories.is_empty() and result.selves[0].ways.is_empty()
  claim every tie: Tie { result.selves[0].ties.has(tie) == (palace.brought == tie) }

  var guest = Guest(first_room)
  if palace.brought is some(tie) {
    guest.take_on(tie) catch _ { panic("an empty pocket contradicts nothing") }
  }

  Night { wax: palace.wax, selves: [guest] }
}

pub fn Night.is_over(self) -> Bool { @has_left or @wax == 0 }

// The claims ask this in place of `is_over`, or they would all hold of a night that ended too soon.
pub spec fn can_act(night: Night, who: Int) -> Bool {
  not night.has_left and night.wax >= 1 and 0 <= who < night.selves.size
}

pub fn Night.is_known(self, memory: Memory) -> Bool {
  claim result == any guest in @selves { guest.memories.has(memory) }

  @selves.any(guest => guest.memories.has(memory))
}

// This is the only way to change a night.
pub fn Night.act(edit self, palace: Palace, turn: Turn) {
  // Every action by any self uses wax from the one supply, and a refusal changes nothing.
  claim if succeeds { @wax == old @wax - turn.move.cost() and @wax < old @wax }
  claim if succeeds {
    old @wax - @wax == if turn.move == :step_both_ways { 2 } else { 1 }
  }

  claim if fails { identical(self, old self) }
  claim if old @is_over() { fails }
  claim if succeeds { @has_left == (turn.move == :leave) }

  // Every turn is either taken or refused, even one from a damaged save.
  claim never panics

  // Whatever anyone does, nothing that some self has learned is lost.
  claim every memory: Memory {
    if (old self).is_known(memory) { @is_known(memory) }
  }

  claim if succeeds and @has_left {
    @selves[0].room == gate_room and @selves[0].memories.size >= palace.memories_needed
  }

  if @is_over() { fail Refusal.night_is_over }
  if turn.move.cost() > @wax { fail Refusal.too_little_wax }
  selves = selves_after(@selves, palace, turn)
  self = Night { wax: @wax - turn.move.cost(), selves, has_left: turn.move == :leave }
}

pub fn Night.after(self, palace: Palace, turn: Turn) -> Night {
  var next = self
  next.act(palace, turn)
  next
}

// Why this turn would be refused, or none if it wouldn't be.
pub fn Night.refusal_of(self, palace: Palace, turn: Turn) -> Refusal? {
  _ = @after(palace, turn) catch refusal { return refusal }
  none
}

// The moves that make sense where this self stands, though some of them may be refused.
pub fn Night.moves_to_try(self, palace: Palace, who: Int) -> List<Move> {
  // The offers and the plain search start from this list, so it has every move that's allowed, and
  // every reunion that's refused for a conflict.
  claim every move: Move {
    if @refusal_of(palace, Turn { who, move }) is none | some(:conflicts(_)) { result.has(move) }
  }

  guest = @selves[who]
  var moves = List<Move>()
  for other, partner in @selves {
    invariant every i in 0..other {
      i == who or @selves[i].room != guest.room or moves.has(:rejoin(i))
    }

    if other != who and partner.room == guest.room { moves.push(:rejoin(other)) }
  }

  if palace.mirror_in(guest.room) is not none {
    moves.extend([:step_both_ways, :step(:left), :step(:right)])
  }

  spec before_deeds = moves
  for number, deed in palace.deeds {
    invariant every move in before_deeds { moves.has(move) }
    invariant every i in 0..number {
      not palace.deeds[i].concerns(guest) or moves.has(:perform(i))
    }

    if deed.concerns(guest) { moves.push(:perform(number)) }
  }

  if guest.room == gate_room { moves.push(:leave) }
  spec before_doors = moves
  for at, door in palace.doors {
    invariant every move in before_doors { moves.has(move) }
    invariant every done in palace.doors[..at] {
      if done.other_side(guest.room) is some(room) { moves.has(:walk(room)) }
    }

    if door.other_side(guest.room) is some(room) { moves.push(:walk(room)) }
  }

  moves
}

// The candle may be out, or every self may be shut in. A reunion that's refused is no action.
pub fn Night.is_dead_end(self, palace: Palace) -> Bool {
  claim result == (not @has_left and every turn: Turn { @refusal_of(palace, turn) is not none })

  if @has_left { return false }
  for who in 0..@selves.size {
    invariant every turn: Turn { turn.who >= who or @refusal_of(palace, turn) is not none }

    moves = @moves_to_try(palace, who)
    for at, move in moves {
      invariant every done in moves[..at] {
        @refusal_of(palace, Turn { who, move: done }) is not none
      }

      if @refusal_of(palace, Turn { who, move }) is none { return false }
    }
  }

  true
}

fn selves_after(selves: [Guest], palace: Palace, turn: Turn) -> List<Guest> {
  guest = selves.get(turn.who) else fail Refusal.impossible
  var after = selves.list()
  match turn.move {
    :walk(to) => after[turn.who] = palace.after_walk(guest, to)
    :step(side) => after[turn.who] = palace.after_step(guest, side)
    :step_both_ways => {
      after[turn.who] = palace.after_step(guest, :left)
      after.insert(turn.who + 1, palace.after_step(guest, :right))
    }
    :perform(number) => {
      deed = palace.deeds.get(number) else fail Refusal.impossible
      after[turn.who] = deed.done_by(guest)
    }
    :rejoin(other) => {
      if other == turn.who { fail Refusal.impossible }
      partner = selves.get(other) else fail Refusal.impossible
      after[min(turn.who, other)] = merge(guest, partner)
      after.remove(max(turn.who, other))
    }
    :leave => {
      if guest.room != gate_room { fail Refusal.impossible }
      if selves.size > 1 { fail Refusal.still_divided }
      if guest.memories.size < palace.memories_needed { fail Refusal.too_few_memories }
    }
  }

  after
}

// Two selves who meet are merged if they agree, and only then. The merged self takes the place of
// the earlier one, knows exactly what the two knew, and leaves the others as they were.
pub proof fn selves_merge_when_they_agree(night: Night, palace: Palace, who: Int, other: Int) {
  require can_act(night, who) and can_act(night, other) and who != other

  spec (one, two) = (night.selves[who], night.selves[other])
  spec turn = Turn { who, move: :rejoin(other) }
  claim (night.after(palace, turn) succeeds) == (one.room == two.room and agree(one, two))
  claim if night.after(palace, turn) returns next {
    next.selves.size == night.selves.size - 1
      and next.selves[min(who, other)].room == one.room
      and is_union(next.selves[min(who, other)], one, two)
      and every i in 0..night.selves.size {
        i == who
          or i == other
          or next.selves[if i < max(who, other) { i } else { i - 1 }] == night.selves[i]
      }
  }
}

// If two selves meet and are refused, the refusal names a conflict. Each one that it names is real,
// and it leaves none out.
pub proof fn a_refusal_names_the_conflict(night: Night, palace: Palace, who: Int, other: Int) {
  require can_act(night, who) and can_act(night, other) and who != other
  require night.selves[who].room == night.selves[other].room
  claim if night.refusal_of(palace, Turn { who, move: :rejoin(other) }) is some(refusal) {
    refusal is :conflicts(found) and found.size > 0 and every conflict in found {
      night.selves[who].ties.has(conflict.mine)
        and night.selves[other].ties.has(conflict.theirs)
        and contradicts(conflict.mine, conflict.theirs)
    }
  }

  claim if night.refusal_of(palace, Turn { who, move: :rejoin(other) }) is some(:conflicts(found)) {
    every mine in night.selves[who].ties {
      every theirs in night.selves[other].ties {
        if contradicts(mine, theirs) { found.has(Conflict { mine, theirs }) }
      }
    }
  }
}

// What the page is told beforehand about a turn is what taking it would do.
pub proof fn a_refusal_is_foreseen(night: Night, palace: Palace, turn: Turn) {
  claim (night.refusal_of(palace, turn) is none) == (night.after(palace, turn) succeeds)
  claim if night.after(palace, turn) fails refusal { night.refusal_of(palace, turn) == refusal }
}

// Any self can step both ways at any mirror while there's wax for it, and each half has all that
// the whole had.
pub proof fn any_mirror_divides(night: Night, palace: Palace, who: Int) {
  require not night.has_left and night.wax >= 2 and 0 <= who < night.selves.size

  spec whole = night.selves[who]
  claim if palace.mirror_in(whole.room) is some(mirror) {
    night.after(palace, Turn { who, move: :step_both_ways }) returns next
      and next.selves.size == night.selves.size + 1
      and next.selves[who].room == mirror.left
      and is_union(next.selves[who], whole, whole)
      and next.selves[who + 1].room == mirror.right
      and is_union(next.selves[who + 1], whole, whole)
  }
}

// A self who walks, steps or does a deed changes no other self.
pub proof fn selves_are_separate(night: Night, palace: Palace, turn: Turn) {
  require turn.move is not :rejoin(_)

  spec added = if turn.move == :step_both_ways { 1 } else { 0 }
  claim if night.after(palace, turn) returns next {
    next.selves.size == night.selves.size + added and every i in 0..night.selves.size {
      i == turn.who or next.selves[if i < turn.who { i } else { i + added }] == night.selves[i]
    }
  }
}

// Only a self who stands at a mirror can divide.
pub proof fn only_a_mirror_divides(night: Night, palace: Palace, who: Int) {
  claim if night.after(palace, Turn { who, move: :step_both_ways }) succeeds {
    palace.mirror_in(night.selves[who].room) is not none
  }
}

// A whole guest at the gate can leave if it remembers enough, and takes out just what it had.
pub proof fn the_gate_opens_for_one(night: Night, palace: Palace) {
  require can_act(night, 0)

  spec (guest, turn) = (night.selves[0], Turn { who: 0, move: :leave })
  claim (night.after(palace, turn) succeeds)
    == (night.selves.size == 1
      and guest.room == gate_room
      and guest.memories.size >= palace.memories_needed)
  claim if night.after(palace, turn) returns next { next.selves == night.selves }
}

// Nobody acts after the night's end, or for a self that isn't there, and no self rejoins itself.
pub proof fn only_real_selves_act(night: Night, palace: Palace, turn: Turn) {
  claim if night.after(palace, turn) succeeds {
    can_act(night, turn.who)
      and if turn.move is :rejoin(other) { other != turn.who and can_act(night, other) }
  }
}
