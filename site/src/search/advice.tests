import random
import ../nights/nights { chapters }
import ../story/crowd { wander }
import ./plain { Score, best_by_trying_everything }

fn best_after(chapter: Chapter, turns: [Turn]) -> Score? {
  night = tell(chapter, turns).night
  if night.has_left { return (night.selves[0].memories.size, night.wax) }
  best_by_trying_everything(chapter.palace, night)
}

test "the flame's advice gives nothing up, and it turns back no further than it must" {
  set_time_limit(2m)
  chapter = chapters[each(0..3)]
  var dice = random.new(7), turned_back = 0, fell_short = 0
  for _ in 0..40 {
    turns = wander(chapter.palace, edit dice)
    if tell(chapter, turns).night.is_over() { continue }
    match advise(chapter, turns) {
      :next(turn, out_of_reach) => {
        best = best_after(chapter, turns) else panic("it gave advice for a night that's lost")
        expect tell(chapter, turns + [turn]).turns.size == turns.size + 1
        expect best_after(chapter, turns + [turn]) == best
        expect out_of_reach == chapter.palace.memories().size - best.0
        if out_of_reach > 0 { fell_short += 1 }
      }
      :turn_back(count) => {
        expect best_after(chapter, turns[..turns.size - count]) is not none
        expect best_after(chapter, turns[..turns.size - count + 1]) is none
        turned_back += 1
      }
    }
  }

  // The wandering has to reach each kind of advice, and only the first night has no memory to
  // spare.
  expect turned_back > 0 and (fell_short > 0) == (chapter.title != "The Two Keys")
}

test "a night that was lost by its first turn is turned back to its start" {
  turns = [Turn { who: 0, move: :step(:left) }, Turn { who: 0, move: :walk(:cloakroom) }]
  expect advise(chapters[0], turns[..1]) == :turn_back(1)
  expect advise(chapters[0], turns) == :turn_back(2)
}
