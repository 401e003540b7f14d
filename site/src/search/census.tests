// Tries every turn of every self, as the plain search does, but gives each different self a number.
// That makes it quick enough for four selves in every dream. It too shares only the rules with the
// real search.
import ../nights/chapter { Chapter }
import ../rules/guest { Guest, merge }
import ../rules/night { Night }
import ../rules/palace { Palace, Side, gate_room }
import ./plain { likeness_of }

// `alone` has what each self can become by one walk, step or deed, and `halves` by dividing.
type Census {
  guests: List<Guest> = [],
  numbers: Map<Text, Int> = Map(),
  alone: List<List<Int>> = [],
  halves: List<List<Int>> = [],
  merges: Map<(Int, Int), Int?> = Map(),
}

fn Census.number_of(edit self, guest: Guest) -> Int {
  number = copy @numbers.get_or_insert(likeness_of(guest), @guests.size)
  if number == @guests.size { @guests.push(guest) }
  number
}

fn Census.catch_up(edit self, palace: Palace) {
  while @alone.size < @guests.size {
    guest = copy @guests[@alone.size]
    var halves = List<Int>(), next = List<Guest>()
    for side in Side.all {
      halves.push(@number_of(palace.after_step(guest, side) catch _ { break }))
    }

    for place in palace.places {
      next.push(palace.after_walk(guest, place.room) catch _ { continue })
    }

    for deed in palace.deeds {
      next.push(deed.done_by(guest) catch _ { continue })
    }

    @alone.push(halves + next.map(other => @number_of(other)))
    @halves.push(halves)
  }
}

fn Census.merged(edit self, one: Int, other: Int) -> Int? {
  if @guests[one].room != @guests[other].room { return none }
  if @merges.get((one, other)) is some(known) { return known }
  whole = some(merge(@guests[one], @guests[other])) catch _ { none }
  @merges.get_or_insert((one, other), whole.map(guest => @number_of(guest)))
}

// A party is its selves' numbers in order, with 0 for each that isn't there.
type Party = [u16; 4]

fn changed(party: Party, at: Int, to: Int, other_at: Int, other_to: Int) -> Party {
  var next = party
  next[other_at] = u16(other_to)
  next[at] = u16(to)
  next.sort()
  next
}

// This panics if any play makes a fifth self.
pub fn least_wax_by_census(chapter: Chapter) -> Int? {
  palace = chapter.palace
  var census = Census { guests: [Guest(gate_room)] }, seen = Set<Party>()
  var by_wax = List.filled(palace.wax + 2, Set<Party>())
  by_wax[0].add([0, 0, 0, u16(census.number_of(Night(palace).selves[0]))])
  for burned in 0..palace.wax {
    census.catch_up(palace)
    for party in replace(edit by_wax[burned], Set()) {
      if not seen.add(party) { continue }
      last = census.guests[party[3]]
      if party[2] == 0 and last.room == gate_room and last.memories.size == palace.memories().size {
        return burned + 1
      }

      for at, who in party {
        if who == 0 { continue }
        for next in census.alone[who] { by_wax[burned + 1].add(changed(party, at, next, at, next)) }
        if census.halves[who] is [left, right] {
          if party[0] != 0 { panic("there's a fifth self") }
          by_wax[burned + 2].add(changed(party, at, left, 0, right))
        }

        for other in at + 1..4 {
          whole = census.merged(who, party[other]) else continue
          by_wax[burned + 1].add(changed(party, at, whole, other, 0))
        }
      }
    }
  }

  none
}
