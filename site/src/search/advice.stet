// What the flame says when it's asked for help.
import ../nights/chapter { Chapter }
import ../rules/night { Turn }
import ../story/chronicle { tell }
import ./way_out { best_way_out }

// `out_of_reach` counts the memories that can no longer be carried out.
pub type Advice = next(turn: Turn, out_of_reach: Int) | turn_back(turns: Int)

pub fn advise(chapter: Chapter, turns: [Turn]) -> Advice {
  palace = chapter.palace
  if best_way_out(palace, tell(chapter, turns).night) is some(way) {
    return :next(way.turns[0], palace.memories().size - way.memories)
  }

  // A night that's lost stays lost, so the turn that lost it can be found by halving.
  var hopeful = 0, lost = turns.size
  while lost - hopeful > 1 {
    middle = (hopeful + lost) / 2
    if best_way_out(palace, tell(chapter, turns[..middle]).night) is none {
      lost = middle
    } else {
      hopeful = middle
    }
  }

  :turn_back(turns.size - hopeful)
}
