// What one self can do alone, and what two can become. Selves share nothing but wax, so each of
// these is worked out once, whatever the other selves are doing.
import ../rules/guest { Guest, merge }
import ../rules/night { Move }
import ../rules/palace { Palace, Side }

// The cheapest moves by which a self can become `goal`. Each of them costs one wax.
pub data Errand { goal: GuestId, moves: List<Move> }

// Two errands that end in the same room, and the self that they then merge into.
pub data Reunion { goal: GuestId, first: List<Move>, second: List<Move> }

pub type GuestId = Int

// This tells selves apart, whatever order they came by their things in.
type Fingerprint = (Int, Int, Int, Int)

pub type Atlas {
  guests: List<Guest> = [],
  ids: Map<Fingerprint, GuestId> = Map(),
  known_errands: Map<GuestId, Frozen<List<Errand>>> = Map(),
  known_reunions: Map<(GuestId, GuestId), Frozen<List<Reunion>>> = Map(),
  known_moves: Map<GuestId, Frozen<List<(Move, GuestId)>>> = Map(),
  known_merges: Map<(GuestId, GuestId), GuestId?> = Map(),
}

pub fn Atlas.new() -> Atlas { Atlas {} }

fn fingerprint(guest: Guest) -> Fingerprint {
  (
    Int(guest.room),
    guest.ties.keys().sum(tie => 1 << Int(tie)),
    guest.memories.keys().sum(memory => 1 << Int(memory)),
    guest.ways.keys().sum(room => 1 << Int(room)),
  )
}

pub fn Atlas.guest(self, id: GuestId) -> read Guest { @guests[id] }

pub fn Atlas.id_of(edit self, guest: Guest) -> GuestId {
  id = copy @ids.get_or_insert(fingerprint(guest), @guests.size)
  if id == @guests.size { @guests.push(guest) }
  id
}

// Every errand that this self can run, cheapest first, beginning with staying where it is.
pub fn Atlas.errands(edit self, palace: Palace, start: GuestId) -> Frozen<List<Errand>> {
  if @known_errands.get(start) is some(known) { return known }

  var found: List<Errand> = [Errand { goal: start, moves: [] }], reached = Set.of([start]), next = 0
  while next < found.size {
    for (move, goal) in @moves(palace, found[next].goal) {
      if reached.add(goal) {
        found.push(Errand { goal, moves: found[next].moves + [move] })
      }
    }

    next += 1
  }

  @known_errands.get_or_insert(start, Frozen.of(found))
}

fn Atlas.moves(edit self, palace: Palace, id: GuestId) -> Frozen<List<(Move, GuestId)>> {
  if @known_moves.get(id) is some(known) { return known }
  found = moves_alone(palace, @guests[id]).map(((move, guest)) => (move, @id_of(guest)))
  @known_moves.get_or_insert(id, Frozen.of(found))
}

fn moves_alone(palace: Palace, guest: Guest) -> List<(Move, Guest)> {
  var found = List<(Move, Guest)>()
  for number, deed in palace.deeds {
    if not deed.concerns(guest) { continue }
    found.push((:perform(number), deed.done_by(guest) catch _ { continue }))
  }

  for door in palace.doors {
    room = door.other_side(guest.room) else continue
    found.push((:walk(room), palace.after_walk(guest, room) catch _ { continue }))
  }

  for side in Side.all {
    found.push((:step(side), palace.after_step(guest, side) catch _ { break }))
  }

  found
}

pub fn Reunion.cost(self) -> Int { @first.size + @second.size + 1 }

// The reunions that are worth trying. One is left out if it costs no more to merge sooner, and do
// the rest as one person.
pub fn Atlas.reunions(
  edit self,
  palace: Palace,
  one: GuestId,
  other: GuestId,
) -> Frozen<List<Reunion>> {
  if @known_reunions.get((one, other)) is some(known) { return known }

  var kept = List<Reunion>(), cheapest = Map<GuestId, Int>()
  for reunion in @cheapest_reunions(palace, one, other).sorted_by(reunion => reunion.cost()) {
    if cheapest.get(reunion.goal) is some(cost) and cost <= reunion.cost() { continue }
    for errand in @errands(palace, reunion.goal) {
      total = reunion.cost() + errand.moves.size
      cheapest[errand.goal] = min(cheapest.get(errand.goal) else total, total)
    }

    kept.push(reunion)
  }

  @known_reunions.get_or_insert((one, other), Frozen.of(kept))
}

// The cheapest reunion for each self that the two could become.
fn Atlas.cheapest_reunions(
  edit self,
  palace: Palace,
  one: GuestId,
  other: GuestId,
) -> List<Reunion> {
  (firsts, seconds) = (@errands(palace, one), @errands(palace, other))
  var found = Map<GuestId, Reunion>()
  for first in firsts {
    for second in seconds {
      if @guests[first.goal].room != @guests[second.goal].room { continue }
      goal = @merged(first.goal, second.goal) else continue
      if found.get(goal) is some(rival)
          and rival.cost() <= first.moves.size + second.moves.size + 1 {
        continue
      }

      found[goal] = Reunion { goal, first: first.moves, second: second.moves }
    }
  }

  found.values()
}

fn Atlas.merged(edit self, one: GuestId, other: GuestId) -> GuestId? {
  if @known_merges.get((one, other)) is some(known) { return known }
  whole = some(merge(@guests[one], @guests[other])) catch _ { none }
  @known_merges.get_or_insert((one, other), whole.map(guest => @id_of(guest)))
}
