// What the browser keeps between visits. A night is saved as its turns, and is played through
// again when it's loaded, so even an edited save can't break a rule. Nights and deeds are named by
// their positions, which save.tests holds in place.
import json { Json }
import ./dreams/year { DreamNumber, dream_count }
import ./nights/chapter { Flames }
import ./numbers { dream_at, number_of }
import ./rules/night { Turn }

// `flames` is the most that the night has ever earned.
pub data Progress { turns: List<Turn> = [], flames: Flames = 0 }

// Dreams are kept among the nights (numbers.stet), where even a tab that still has the page from
// before them leaves them alone.
pub data Save { night_number: Int = 0, nights: Map<Int, Progress> = Map(), last_dream: Int = 1 }
pub Save is Json

// A save may be damaged, or come from a later version of the page that has other rooms. Whatever
// can be read of it is kept.
pub fn read_save(text: Str) -> Save? {
  if json.try_decode<Save>(text) is some(whole) { return whole }

  doc = json.parse(text) catch _ { return none }
  var save = Save {
    night_number: doc.at("night_number").as_int() else 0,
    last_dream: doc.at("last_dream").as_int() else 1,
  }

  for entry in try doc.at("nights").as_list() {
    (some(number), some(_)) = (entry.item(0).as_int(), entry.item(1).as_object()) else continue
    save.nights[number] = readable_progress(entry.item(1))
  }

  save
}

// The turns after one that can't be read would be played from the wrong position.
fn readable_progress(saved: json.Node) -> Progress {
  var progress = Progress { flames: Flames.of(saved.at("flames").as_int() else 0) else 0 }
  turns = saved.at("turns").as_list() else return progress
  for turn in turns {
    progress.turns.push(turn.decode<Turn>() catch _ { break })
  }

  progress
}

pub fn Save.progress(self, night_number: Int) -> Progress {
  claim if @nights.get(night_number) is some(kept) {
    result == kept
  } else {
    result.turns.is_empty() and result.flames == 0
  }

  @nights.get(night_number) else Progress {}
}

// `seen` is the night's turns as this tab last read them, which another may have changed since.
pub fn Save.record(
  edit self,
  night_number: Int,
  seen: [Turn],
  take turns: List<Turn>,
  flames: Flames,
) {
  // Turns that the reader hasn't seen are never replaced.
  claim if (old self).progress(night_number).turns != seen { identical(self, old self) }

  // Otherwise the night keeps these turns, and the better of its two counts of flames.
  claim if (old self).progress(night_number).turns == seen {
    @nights.get(night_number) is some(kept)
      and kept.turns == old turns
      and kept.flames == max(flames, (old @nights).get(night_number)?.flames else 0)
  }

  claim @night_number == old @night_number and @last_dream == old @last_dream

  // Playing a night again never costs a flame, and never touches another night.
  claim @progress(night_number).flames >= (old self).progress(night_number).flames
  claim every other: Int {
    other == night_number or @nights.get(other) == (old @nights).get(other)
  }

  so_far = @progress(night_number)
  if so_far.turns != seen { return }
  @nights[night_number] = Progress { turns, flames: max(flames, so_far.flames) }
}

pub fn Save.open(edit self, night_number: Int) {
  // Opening a night or a dream changes no place and no flame.
  claim @night_number == night_number and identical(@nights, old @nights)
  claim @dream_last_opened() == (dream_at(night_number) else (old self).dream_last_opened())

  @last_dream = dream_at(night_number) else @dream_last_opened()
  @night_number = night_number
}

pub fn Save.dream_last_opened(self) -> DreamNumber {
  dream_at(@night_number) else (DreamNumber.of(@last_dream) else 1)
}

pub fn Save.dreams_won(self) -> Int {
  @nights.count((number, progress) => dream_at(number) is not none and progress.flames > 0)
}

pub fn Save.first_dream_with_no_flame(self) -> DreamNumber? {
  claim if result is some(found) { @progress(number_of(found)).flames == 0 }
  claim every number: DreamNumber {
    if number < (result else dream_count + 1) { @progress(number_of(number)).flames > 0 }
  }

  for number in 1..=dream_count {
    if @progress(number_of(number)).flames == 0 { return number }
  }

  none
}
