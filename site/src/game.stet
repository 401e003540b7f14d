// The page's state. It saves only the turns that were taken, and derives the night from them.
import storage
import ./numbers { chapter_at, nearest_real }
import ./rules/night { Turn }
import ./save { Save, read_save }
import ./search/advice { Advice }
import ./search/searcher { find_advice }
import ./stay { Event, Flame, Stay }
import ./story/chronicle { tell }
import ./story/clicks { Walk }
import ./story/offers { quarrel }

// This night or dream, at these turns.
pub data Position { night_number: Int, turns: List<Turn> }

live saved =
  storage.slot("one-candle", Save {}, from_text: read_save, on.outside_change: { note(:moved_on) })

// Only `note` changes this, so `Stay.after` has all that ends any part of it.
var stay = Stay {}

// This only spares a second search, if the reader turns back and then comes to the same dead end.
var last_dead_end: (Position, Advice)? = none

pub live night_number = nearest_real(@saved.value.night_number)
pub live chapter = chapter_at(@night_number)
pub live told = tell(@chapter, @saved.value.progress(@night_number).turns)
pub live position = Position { night_number: @night_number, turns: @told.turns }

pub live dream_last_opened = @saved.value.dream_last_opened()
pub live dreams_won = @saved.value.dreams_won()
pub live next_dream = @saved.value.first_dream_with_no_flame()

pub live refused = @stay.refused
pub live conflicts = @refused.map(turn => quarrel(@chapter.palace, @told, turn)) else []

// The Turn back tool takes back the last action, or all of a walk that was just taken.
pub live actions_to_undo = @stay.doors_walked else 1

live is_dead_end = @told.night.is_dead_end(@chapter.palace)

pub live hint: Advice? = if @stay.flame is :answered(advice) { advice } else { none }

// At a dead end, the flame doesn't wait to be asked.
pub live is_flame_thinking = match @stay.flame {
  :unasked => @is_dead_end
  :asked => true
  :answered(_) => false
}

pub fn flames_earned(number: Int) -> Int { @saved.value.progress(number).flames }

pub fn choose_night(number: Int) {
  @saved.change(it => it.open(number))
  note(:moved_on)
}

pub fn play(turn: Turn) {
  match @told.night.refusal_of(@chapter.palace, turn) {
    none => set_turns(@told.turns + [turn])
    some(:conflicts(_)) => note(:refused(turn))
    // Any other refusal is written on the offer, which can't be pressed.
    some(_) => {}
  }
}

// All of its doors are saved at once, so no other tab can come between them.
pub fn take_walk(walk: Walk) {
  goal = Position { ..@position, turns: @told.turns + walk.turns() }
  set_turns(goal.turns)

  // A tab that had missed another's turns, or its opening another night, is now somewhere else.
  if @position == goal { note(:walked(walk.rooms.size)) }
}

pub fn turn_back(count: Int) { set_turns(@told.turns[..max(@told.turns.size - count, 0)]) }

pub fn relight() { set_turns([]) }

pub fn ask_the_flame() {
  if not @told.night.is_over() { note(:asked) }
}

// Every search is this one. It goes on if the flame is asked again, and is dropped once nobody is
// waiting for its answer.
task think {
  run while @is_flame_thinking
  restart on @position

  asked_at = @position
  advice = await find_advice(asked_at.night_number, asked_at.turns) else return
  if @is_dead_end { @last_dead_end = (asked_at, advice) }
  note(:answered(advice))
}

fn note(event: Event) {
  at_rest: Flame = match @last_dead_end {
    some((dead_end, way_back)) if dead_end == @position => :answered(way_back)
    else => :unasked
  }

  @stay = @stay.after(event, at_rest)
}

// If this tab has missed another's turns tonight, it only catches up with them.
fn set_turns(turns: [Turn]) {
  number = @night_number
  seen = @saved.value.progress(number).turns
  flames = @chapter.flames_for(tell(@chapter, turns).night)
  @saved.change(it => it.record(number, seen, turns, flames))
  note(:moved_on)
}
