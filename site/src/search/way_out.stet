// Finds the best way to finish a night. Trying every turn of every self is far too slow, so this
// search goes straight from one dividing or rejoining to the next.
import ../rules/night { Move, Night, Turn }
import ../rules/palace { Palace, gate_room }
import ./errands { Atlas, GuestId }

pub data WayOut { turns: List<Turn>, memories: Int }

// The selves that there would be after these turns.
data Party { selves: List<GuestId>, turns: List<Turn> }

fn wax_for(turns: [Turn]) -> Int { turns.sum(turn => turn.move.cost()) }

// The way out that has the most memories, and among those burns the least wax. It's none if the
// night is lost.
pub fn best_way_out(palace: Palace, night: Night) -> WayOut? {
  var atlas = Atlas(), best: WayOut? = none, tried = Set<List<GuestId>>()
  var parties_by_wax = List.filled(night.wax + 1, List<Party>())
  parties_by_wax[0].push(Party { selves: night.selves.map(guest => atlas.id_of(guest)), turns: [] })

  for spent in 0..night.wax {
    if best is some(way)
        and way.memories == palace.memories().size
        and wax_for(way.turns) <= spent {
      break
    }

    for party in replace(edit parties_by_wax[spent], []) {
      if not tried.add(party.selves.sorted()) { continue }
      for way in exits(edit atlas, palace, party) {
        if wax_for(way.turns) <= night.wax and is_better(way, best) { best = way }
      }

      for next in divisions(edit atlas, palace, party) + reunions(edit atlas, palace, party) {
        if wax_for(next.turns) < night.wax { parties_by_wax[wax_for(next.turns)].push(next) }
      }
    }
  }

  best
}

fn is_better(way: WayOut, best: WayOut?) -> Bool {
  rival = best else return true
  (way.memories, -wax_for(way.turns)) > (rival.memories, -wax_for(rival.turns))
}

fn turns_of(who: Int, moves: [Move]) -> List<Turn> { moves.map(move => Turn { who, move }) }

fn exits(edit atlas: Atlas, palace: Palace, party: Party) -> List<WayOut> {
  [only] = party.selves else return []
  var found = List<WayOut>()
  for errand in atlas.errands(palace, only) {
    guest = atlas.guest(errand.goal)
    if guest.room != gate_room or guest.memories.size < palace.memories_needed { continue }
    turns = party.turns + turns_of(0, errand.moves + [:leave])
    found.push(WayOut { turns, memories: guest.memories.size })
  }

  found
}

fn divisions(edit atlas: Atlas, palace: Palace, party: Party) -> List<Party> {
  var found = List<Party>()
  for who, id in party.selves {
    for errand in atlas.errands(palace, id) {
      left = palace.after_step(atlas.guest(errand.goal), :left) catch _ { continue }
      right = palace.after_step(atlas.guest(errand.goal), :right) catch _ { continue }
      var selves = party.selves
      selves[who] = atlas.id_of(left)
      selves.insert(who + 1, atlas.id_of(right))
      found.push(Party {
        selves,
        turns: party.turns + turns_of(who, errand.moves + [:step_both_ways]),
      })
    }
  }

  found
}

fn reunions(edit atlas: Atlas, palace: Palace, party: Party) -> List<Party> {
  var found = List<Party>()
  for other in 0..party.selves.size {
    for who in 0..other {
      for reunion in atlas.reunions(palace, party.selves[who], party.selves[other]) {
        var selves = party.selves
        selves[who] = reunion.goal
        selves.remove(other)
        approach = turns_of(who, reunion.first) + turns_of(other, reunion.second)
        found.push(Party {
          selves,
          turns: party.turns + approach + turns_of(who, [:rejoin(other)]),
        })
      }
    }
  }

  found
}
