import random
import ../dreams/year { dream }
import ../helpers/random_play { play_out, wander }
import ../helpers/turns { best_way }
import ../nights/nights { chapters }
import ./plain { Score, best_by_trying_everything, open_turns }

fn best_after(chapter: Chapter, turns: [Turn]) -> Score? {
  night = tell(chapter, turns).night
  if night.has_left { return (night.selves[0].memories.size, night.wax) }
  best_by_trying_everything(chapter.palace, night)
}

// Asks the flame, and has the plain search judge its answer.
fn checked_advice(chapter: Chapter, turns: [Turn]) -> Advice {
  advice = advise(chapter, turns)
  match advice {
    :next(turn, out_of_reach) => {
      best = best_after(chapter, turns) else panic("it gave advice for a night that's lost")
      expect tell(chapter, turns + [turn]).turns.size == turns.size + 1
      expect best_after(chapter, turns + [turn]) == best
      expect out_of_reach == chapter.palace.memories().size - best.0
    }
    :turn_back(count) => {
      expect best_after(chapter, turns[..turns.size - count]) is not none
      expect best_after(chapter, turns[..turns.size - count + 1]) is none
    }
  }

  advice
}

test "the flame's advice gives nothing up, and it turns back no further than it must" {
  set_time_limit(2m)
  chapter = chapters[each(0..3)]
  var dice = random.new(7), turned_back = 0, fell_short = 0
  for _ in 0..40 {
    turns = wander(chapter.palace, edit dice)
    if tell(chapter, turns).night.is_over() { continue }
    match checked_advice(chapter, turns) {
      :next(_, out_of_reach) => if out_of_reach > 0 { fell_short += 1 }
      :turn_back(_) => turned_back += 1
    }
  }

  // The wandering has to reach each kind of advice, and only the first night has no memory to
  // spare.
  expect turned_back > 0 and (fell_short > 0) == (chapter.title != "The Two Keys")
}

test "in dreams that have one mirror, the advice is as good wherever the reader has wandered" {
  set_time_limit(2m)
  chapter = dream(1 + 3 * each(0..20))
  var dice = random.new(7)
  for _ in 0..10 {
    turns = wander(chapter.palace, edit dice)
    if not tell(chapter, turns).night.has_left { _ = checked_advice(chapter, turns) }
  }
}

// This follows the best way for 18 turns, so that there's little enough left to try it all.
test "late in the last two nights, the advice is as good all the way to the end of the candle" {
  set_time_limit(2m)
  chapter = chapters[each(3..5)]
  way = best_way(chapter)
  var dice = random.new(7), answers = List<Advice>()
  for _ in 0..3 {
    var turns = way[..18].list()
    while not tell(chapter, turns).night.is_over() {
      answers.push(checked_advice(chapter, turns))
      open = open_turns(chapter.palace, tell(chapter, turns).night)
      turns.push(open[dice.below(open.size)])
    }
  }

  expect answers.any(advice => advice is :next(_, 1..=5))
  expect answers.any(advice => advice is :turn_back(_))
}

test "from a dead end, with wax left or without, the flame turns back no further than it must" {
  set_time_limit(2m)
  chapter = chapters[each(0..3)]
  way = best_way(chapter)
  var dice = random.new(7)
  for strays_at in 0..way.size {
    turns = play_out(chapter.palace, way[..strays_at], edit dice)
    if tell(chapter, turns).night.has_left { continue }
    expect checked_advice(chapter, turns) is :turn_back(_)
  }
}

test "a night that was lost by its first turn is turned back to its start" {
  turns = [Turn { who: 0, move: :step(:left) }, Turn { who: 0, move: :walk(:cloakroom) }]
  expect advise(chapters[0], turns[..1]) == :turn_back(1)
  expect advise(chapters[0], turns) == :turn_back(2)
}
