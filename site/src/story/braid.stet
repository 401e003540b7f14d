// The shape of a night: a strand for each self, running from the full candle to its end.
import ../nights/chapter { Chapter }
import ../rules/night { Turn }
import ./chronicle { Chronicle, tell }
import ./voices { Voice }

// A knot is where a self was after some wax had burned. Lanes are counted from the middle.
pub data Knot { wax_burned: Int, lane: F64 }

pub type Bead = nothing | action | memory

// A stretch is one turn's length of one strand, and has a bead if that self took the turn.
pub data Stretch { voice: Voice, from: Knot, to: Knot, bead: Bead }

pub fn braid(chapter: Chapter, turns: [Turn]) -> List<Stretch> {
  var stretches = List<Stretch>()
  for count, turn in turns {
    (before, after) = (tell(chapter, turns[..count]), tell(chapter, turns[..count + 1]))
    for who in 0..before.columns.size {
      for heir in heirs(turn, who) {
        stretches.push(Stretch {
          voice: if turn.move is :rejoin(_) {
            before.columns[who].voice
          } else {
            after.columns[heir].voice
          },
          from: knot(chapter, before, who),
          to: knot(chapter, after, heir),
          bead: if who == turn.who { bead(before, after, turn) } else { :nothing },
        })
      }
    }
  }

  stretches
}

// The positions, after a turn, of the selves that one self has become.
fn heirs(turn: Turn, who: Int) -> List<Int> {
  match turn.move {
    :step_both_ways if who == turn.who => [who, who + 1]
    :step_both_ways if who > turn.who => [who + 1]
    :rejoin(other) if who == max(turn.who, other) => [min(turn.who, other)]
    :rejoin(other) if who > max(turn.who, other) => [who - 1]
    else => [who]
  }
}

fn knot(chapter: Chapter, told: Chronicle, who: Int) -> Knot {
  Knot {
    wax_burned: chapter.palace.wax - told.night.wax,
    lane: F64(who) - F64(told.columns.size - 1) / 2.0,
  }
}

fn bead(before: Chronicle, after: Chronicle, turn: Turn) -> Bead {
  if turn.move is not :perform(_) { return :action }
  (was, now) = (before.night.selves[turn.who], after.night.selves[turn.who])
  if now.memories.size > was.memories.size { :memory } else { :action }
}
