// A slow and obvious search, to compare the real one with. It shares only the rules with it.
import ../nights/chapter { Chapter }
import ../rules/guest { Guest }
import ../rules/night { Night, Turn }
import ../rules/palace { Palace }

// A finished night's memories, and the wax that it has left.
pub type Score = (Int, Int)

pub fn likeness_of(guest: Guest) -> Text {
  ties = guest.ties.map(tie => tie.name).sorted()
  memories = guest.memories.map(memory => memory.name).sorted()
  "{guest.room.name} {(ties + memories + guest.ways.map(room => room.name).sorted()).join(" ")}"
}

fn likeness(night: Night) -> Text { night.selves.map(likeness_of).sorted().join(", ") }

// The plain search, which tries every turn of every self through the night's own rules.
pub fn best_by_trying_everything(palace: Palace, start: Night) -> Score? {
  var by_wax = List.filled(start.wax + 1, List<Night>()), seen = Set<Text>(), best: Score? = none
  by_wax[start.wax].push(start)
  for wax in reverse 1..=start.wax {
    for night in replace(edit by_wax[wax], []) {
      if not seen.add(likeness(night)) { continue }
      for turn in open_turns(palace, night) {
        next = night.after(palace, turn)
        score: Score = (next.selves[0].memories.size, next.wax)
        if next.has_left { best = max(best else score, score) } else { by_wax[next.wax].push(next) }
      }
    }
  }

  best
}

pub fn open_turns(palace: Palace, night: Night) -> List<Turn> {
  var turns = List<Turn>()
  for who in 0..night.selves.size {
    for move in night.moves_to_try(palace, who) { turns.push(Turn { who, move }) }
  }

  turns.filter(turn => night.refusal_of(palace, turn) is none)
}

pub fn needs_its_least_wax(chapter: Chapter) -> Bool {
  palace = Palace { ..chapter.palace, wax: chapter.least_wax }
  best_by_trying_everything(palace, Night(palace)) == some((palace.memories().size, 0))
}
