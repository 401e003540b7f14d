// Tells a night as prose, with a column for each self. All that the page shows is worked out here
// from the list of turns, so taking a turn back is only a matter of dropping it from that list.
import ../nights/chapter { Chapter }
import ../rules/memories { Memory }
import ../rules/night { Night, Turn }
import ../rules/palace { Palace, Side, first_room }
import ../rules/refusal { Refusal }
import ../rules/rooms { Room }
import ./voices { Voice }

pub type Topic = prose | scene(Room) | mirror | memory(Memory)

pub data Line { key id: Int, voice: Voice, topic: Topic, text: Text }

// `trail` has the rooms that the self has been in, in order, up to the one where it is.
pub data Column { key voice: Voice, lines: List<Line> = [], trail: List<Room> = [] }

pub type Chronicle {
  pub readonly night: Night,
  pub readonly turns: List<Turn> = [],
  pub readonly columns: List<Column>,
  pub readonly last_to_act: Int = 0,
  line_count: Int = 0,
}
  // Each self has the column at its own position, and a name that no other has.
  claim @columns.size == @night.selves.size
  claim @columns.map(column => column.voice) == names_after(@turns)
  claim every later in 0..@columns.size {
    every earlier in 0..later { @columns[earlier].voice != @columns[later].voice }
  }

// The night that the rules alone give for these turns.
pub spec fn played(palace: Palace, turns: [Turn]) -> Night fails Refusal {
  last = turns.last() else return Night(palace)
  played(palace, turns[..turns.size - 1]).after(palace, last)
}

// The selves' names, in order. At a mirror the right half takes the first name that's free, and a
// merged self keeps the name of the earlier of the two.
pub spec fn names_after(turns: [Turn]) -> [Voice] {
  last = turns.last() else return [:amber]
  names = names_after(turns[..turns.size - 1])
  match last.move {
    :step_both_ways if 0 <= last.who < names.size => {
      free = Voice.all.first_where(voice => not names.has(voice)) else return names
      names[..last.who + 1] + [free] + names[last.who + 1..]
    }
    :rejoin(other) if 0 <= max(last.who, other) < names.size => {
      names[..max(last.who, other)] + names[max(last.who, other) + 1..]
    }
    else => names
  }
}

// Stops at a turn that's refused, which only a damaged save would have.
pub fn tell(chapter: Chapter, turns: [Turn]) -> Chronicle {
  claim result.turns.size <= turns.size and result.turns == turns[..result.turns.size]
  claim identical(result.night, played(chapter.palace, result.turns))
  claim if turns.get(result.turns.size) is some(turn) {
    result.night.after(chapter.palace, turn) fails _
  }

  var told = Chronicle { night: Night(chapter.palace), columns: [Column { voice: :amber }] }
  told.write(0, :prose, chapter.opening)
  told.arrive(chapter.palace, 0, first_room)
  for at, turn in turns {
    invariant told.turns == turns[..at]
      and identical(told.night, played(chapter.palace, told.turns))

    told.add(chapter.palace, turn) catch _ { break }
  }

  told
}

pub fn Column.has_seen(self, room: Room) -> Bool { @lines.any(line => line.topic == :scene(room)) }

spec fn position_after(turn: Turn, who: Int) -> Int {
  match turn.move {
    :step_both_ways if who > turn.who => who + 1
    :rejoin(other) if who > max(turn.who, other) => who - 1
    else => who
  }
}

fn Chronicle.add(edit self, palace: Palace, turn: Turn) {
  claim succeeds == ((old @night).after(palace, turn) succeeds)
  claim if fails { identical(self, old self) }
  claim if succeeds {
    identical(@night, (old @night).after(palace, turn)) and @turns == old @turns + [turn]
  }

  // A name never passes from one self to another. Whoever has no part in the turn is just as it
  // was, and still has its own column.
  claim every who in 0..(old @columns).size {
    if succeeds and who != turn.who and turn.move != :rejoin(who) {
      @night.selves[position_after(turn, who)] == (old @night).selves[who]
        and @columns[position_after(turn, who)] == (old @columns)[who]
    }
  }

  before = copy @night
  voices = @columns.map(column => column.voice)
  @night.act(palace, turn)
  @turns.push(turn)

  // The columns catch up with the selves before anything is written in them.
  who = turn.who
  match turn.move {
    :step_both_ways => divide(edit @columns, who)
    :rejoin(other) => join(edit @columns, min(who, other), max(who, other))
    else => {}
  }

  @last_to_act = if turn.move is :rejoin(other) { min(who, other) } else { who }
  match turn.move {
    :walk(to) => {
      if @night.selves[who].ways.size > before.selves[who].ways.size {
        @write(who, :prose, "The stair ends behind a panel. Only you could find it again.")
      }

      @arrive(palace, who, to)
    }
    :step(side) => {
      @write(who, :mirror, "You step {side.name}. Behind you, the other way goes dark for good.")
      @arrive(palace, who, @night.selves[who].room)
    }
    :step_both_ways => {
      @step_apart(palace, who, :left)
      @step_apart(palace, who + 1, :right)
    }
    :perform(number) => {
      deed = palace.deeds[number]
      @write(who, :prose, deed.story)
      if deed.teaches is some(memory) and not before.selves[who].memories.has(memory) {
        @write(who, :memory(memory), memory.text)
      }
    }
    :rejoin(other) => {
      (kept, joined) = (voices[min(who, other)], voices[max(who, other)])
      text = "{kept.title} and {joined.title} reach for the same candle, and it is one "
        + "hand that closes on it. You remember coming here by both ways."
      @write(min(who, other), :mirror, text)
    }
    :leave => @write(who, :mirror, "The gate counts you, makes it one, and opens.")
  }
}

fn Chronicle.write(edit self, who: Int, topic: Topic, text: Str) {
  @columns[who].lines.push(Line { id: @line_count, voice: @columns[who].voice, topic, text })
  @line_count += 1
}

fn Chronicle.arrive(edit self, palace: Palace, who: Int, room: Room) {
  @columns[who].trail.push(room)
  if @columns[who].has_seen(room) { return @write(who, :prose, "The {room.title} again.") }
  place = palace.place(room) else panic("a door leads out of the palace")
  @write(who, :scene(room), place.scene)
}

fn Chronicle.step_apart(edit self, palace: Palace, who: Int, side: Side) {
  text = match side {
    :left => "You step left, and see your own back go right."
    :right => "You step right, and the candle comes too, and also doesn’t."
  }

  @write(who, :mirror, text)
  @arrive(palace, who, @night.selves[who].room)
}

// Both halves keep the story so far.
fn divide(edit columns: List<Column>, who: Int) {
  voice = Voice.all.first_where(voice => not columns.any(column => column.voice == voice))
    else panic("the palace has more selves than there are names")
  columns.insert(who + 1, Column { ..columns[who], voice })
}

// The merged self's story has every line of both, and their shared past only once.
fn join(edit columns: List<Column>, kept: Int, joined: Int) {
  other = columns.remove(joined)
  edit column = columns[kept]
  unshared = other.lines.filter(line => not column.lines.any(mine => mine.id == line.id))
  column.lines.append(unshared)
}
