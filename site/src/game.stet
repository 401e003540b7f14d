// The page's state. It keeps only the turns that were taken, and derives the rest.
import storage
import ./nights/nights { chapters }
import ./rules/night { Turn }
import ./save { Save, read_save }
import ./search/advice { Advice }
import ./search/searcher { find_advice }
import ./story/chronicle { tell }
import ./story/offers { quarrel }

live saved =
  storage.slot("one-candle", Save {}, from_text: read_save, on.outside_change: { clear_notice() })

// These are the reunion that was just refused and the flame's answer. Each lasts until the next
// turn.
pub var refused: Turn? = none
pub var hint: Advice? = none

pub live night_number = @saved.value.night_number.clamp(0, chapters.size - 1)
pub live chapter = chapters[@night_number]
pub live told = tell(@chapter, @saved.value.progress(@night_number).turns)
pub live conflicts = @refused.map(turn => quarrel(@chapter.palace, @told, turn)) else []

pub fn flames_earned(number: Int) -> Int { @saved.value.progress(number).flames }

pub fn choose_night(number: Int) {
  @saved.change(it => it.night_number = number)
  clear_notice()
}

pub fn play(turn: Turn) {
  match @told.night.refusal_of(@chapter.palace, turn) {
    none => set_turns(@told.turns + [turn])
    some(:conflicts(_)) => {
      clear_notice()
      @refused = turn
    }
    // Any other refusal is written on the offer, which can't be pressed.
    some(_) => {}
  }
}

pub fn turn_back(count: Int = 1) { set_turns(@told.turns[..max(@told.turns.size - count, 0)]) }

pub fn relight() { set_turns([]) }

pub action ask_the_flame() {
  skip if running

  if @told.night.is_over() { return }
  @refused = none
  @hint = none
  @hint = await find_advice(@night_number, @told.turns)
}

// An answer that's still on its way would be about a night that has moved on.
fn clear_notice() {
  ask_the_flame.stop()
  @refused = none
  @hint = none
}

// If this tab has missed another's turns tonight, it only catches up with them.
fn set_turns(turns: [Turn]) {
  number = @night_number
  seen = @saved.value.progress(number).turns
  flames = @chapter.flames_for(tell(@chapter, turns).night)
  @saved.change(it => it.record(number, seen, turns, flames))
  clear_notice()
}
