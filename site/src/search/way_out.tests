import ../nights/two_keys

// A finished night's memories, and the wax that it has left.
type Score = (Int, Int)

fn likeness(night: Night) -> Text {
  selves = night.selves.map(guest => {
    ties = guest.ties.map(tie => tie.name).sorted()
    memories = guest.memories.map(memory => memory.name).sorted()
    "{guest.room.name} {(ties + memories + guest.ways.map(room => room.name).sorted()).join(" ")}"
  })

  selves.sorted().join(", ")
}

// The plain search, which tries every turn of every self through the night's own rules.
fn best_by_trying_everything(palace: Palace, start: Night) -> Score? {
  var by_wax = List.filled(start.wax + 1, List<Night>()), seen = Set<Text>(), best: Score? = none
  by_wax[start.wax].push(start)
  for wax in reverse 1..=start.wax {
    for night in replace(edit by_wax[wax], []) {
      if not seen.add(likeness(night)) { continue }
      for turn in open_turns(palace, night) {
        next = night.after(palace, turn)
        score: Score = (next.selves[0].memories.size, next.wax)
        if next.has_left { best = max(best else score, score) } else { by_wax[next.wax].push(next) }
      }
    }
  }

  best
}

fn open_turns(palace: Palace, night: Night) -> List<Turn> {
  var turns = List<Turn>()
  for who in 0..night.selves.size { turns.append(turns_of(who, night.moves_to_try(palace, who))) }
  turns.filter(turn => night.refusal_of(palace, turn) is none)
}

// Plays the way that the search found, so that the night's rules judge it.
fn best_by_search(palace: Palace, start: Night) -> Score? {
  way = try best_way_out(palace, start)
  var night = start
  for turn in way.turns { night.act(palace, turn) }
  expect night.has_left and night.selves[0].memories.size == way.memories
  (way.memories, night.wax)
}

fn after_wandering(palace: Palace, choices: [u8]) -> Night {
  var night = Night(palace)
  for choice in choices {
    turns = open_turns(palace, night).filter(turn => turn.move != :leave)
    if turns.is_empty() { break }
    night.act(palace, turns[Int(choice) % turns.size])
  }

  night
}

test "the first night takes 13 wax, and can't be done on 12" {
  palace = two_keys.night.palace
  expect best_by_search(palace, Night(palace)) == some((2, 7))
  expect best_by_search(palace, Night(Palace { ..palace, wax: 13 })) == some((2, 0))
  expect best_by_search(palace, Night(Palace { ..palace, wax: 12 })) is none
}

test "from anywhere in the first night, it finds what trying everything does" (choices: List<u8>) {
  palace = two_keys.night.palace
  night = after_wandering(palace, [0] + choices.first_items(12))
  expect best_by_search(palace, night) == best_by_trying_everything(palace, night)
}
