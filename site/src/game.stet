// The page's state. It keeps only the turns that were taken, and derives the rest.
import storage
import ./numbers { chapter_at, nearest_real }
import ./rules/night { Turn }
import ./save { Save, read_save }
import ./search/advice { Advice }
import ./search/searcher { find_advice }
import ./story/chronicle { tell }
import ./story/clicks { Walk }
import ./story/offers { quarrel }

live saved =
  storage.slot("one-candle", Save {}, from_text: read_save, on.outside_change: { move_on() })

// These are the reunion that was just refused and the answer that the flame was asked for. Each
// lasts until the next turn.
pub var refused: Turn? = none
var asked_for: Advice? = none

// What the flame found at the last dead end. It's only shown at the position that it's about.
data Finding { night_number: Int, turns: List<Turn>, advice: Advice }
var unasked: Finding? = none

// The far walk that was just taken, and the position that it led to. It isn't saved, so after a
// reload its doors are actions like any others.
data Arrival { night_number: Int, turns: List<Turn>, doors: Int }
var just_walked: Arrival? = none

pub live night_number = nearest_real(@saved.value.night_number)
pub live chapter = chapter_at(@night_number)
pub live told = tell(@chapter, @saved.value.progress(@night_number).turns)
pub live conflicts = @refused.map(turn => quarrel(@chapter.palace, @told, turn)) else []

pub live dream_last_opened = @saved.value.dream_last_opened()
pub live dreams_won = @saved.value.dreams_won()
pub live next_dream = @saved.value.first_dream_with_no_flame()

live is_dead_end = @told.night.is_dead_end(@chapter.palace)

pub live hint: Advice? = match @unasked {
  some(found) if found.night_number == @night_number and found.turns == @told.turns => found.advice
  else => @asked_for
}

// The Turn back tool takes back the last action, or all of a walk that was just taken. A tab that
// had missed another's turns didn't take its walk, and so isn't where that would have led.
pub live actions_to_undo = match @just_walked {
  some(walk) if walk.night_number == @night_number and walk.turns == @told.turns => walk.doors
  else => 1
}

live is_looking_unasked = @is_dead_end and @hint is none
pub live is_flame_thinking = ask_the_flame.running or @is_looking_unasked

pub fn flames_earned(number: Int) -> Int { @saved.value.progress(number).flames }

pub fn choose_night(number: Int) {
  @saved.change(it => it.open(number))
  move_on()
}

pub fn play(turn: Turn) {
  match @told.night.refusal_of(@chapter.palace, turn) {
    none => set_turns(@told.turns + [turn])
    some(:conflicts(_)) => {
      clear_notice()
      @refused = turn
    }
    // Any other refusal is written on the offer, which can't be pressed.
    some(_) => {}
  }
}

// All of its doors are saved at once, so no other tab can come between them.
pub fn take_walk(walk: Walk) {
  (number, turns) = (@night_number, @told.turns + walk.turns())
  set_turns(turns)
  @just_walked = Arrival { night_number: number, turns, doors: walk.rooms.size }
}

pub fn turn_back(count: Int) { set_turns(@told.turns[..max(@told.turns.size - count, 0)]) }

pub fn relight() { set_turns([]) }

pub action ask_the_flame() {
  skip if running

  if @told.night.is_over() { return }
  @refused = none

  // The answer is already on its way, and a second search would need a second worker.
  if @is_looking_unasked { return }
  @asked_for = none
  @asked_for = await find_advice(@night_number, @told.turns)
}

task look_for_a_way_back {
  run while @is_looking_unasked
  restart on @night_number, @told.turns

  (number, turns) = (@night_number, @told.turns)
  advice = await find_advice(number, turns) else return
  @unasked = Finding { night_number: number, turns, advice }
}

// An answer that's still on its way would be about a night that has moved on.
fn clear_notice() {
  ask_the_flame.stop()
  @refused = none
  @asked_for = none
}

fn move_on() {
  clear_notice()
  @just_walked = none
}

// If this tab has missed another's turns tonight, it only catches up with them.
fn set_turns(turns: [Turn]) {
  number = @night_number
  seen = @saved.value.progress(number).turns
  flames = @chapter.flames_for(tell(@chapter, turns).night)
  @saved.change(it => it.record(number, seen, turns, flames))
  move_on()
}
