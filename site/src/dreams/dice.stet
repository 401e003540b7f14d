// The dice that a dream is drawn with. They're written out here, and use only whole numbers, so
// that no browser and no later library can make them fall differently. The mixing is SplitMix32's.

pub type Dice { state: u32 }

pub fn Dice.new(seed: u32) -> Dice { Dice { state: seed } }

pub fn Dice.below(edit self, count: Int) -> Int {
  require count >= 1
  claim 0 <= result < count

  @state = @state +% 0x9e3779b9
  var mixed = @state
  mixed = (mixed ^ (mixed >> 16)) *% 0x21f0aaad
  mixed = (mixed ^ (mixed >> 15)) *% 0x735a2d97
  Int(mixed ^ (mixed >> 15)) % count
}

pub fn Dice.one_in(edit self, count: Int) -> Bool { @below(count) == 0 }

pub fn Dice.pick<T: Copy>(edit self, choices: [T]) -> T? {
  if choices.is_empty() { return none }
  choices[@below(choices.size)]
}

pub fn Dice.shuffled<T: Copy>(edit self, items: [T]) -> List<T> {
  var mixed = items.list()
  for last in 1..mixed.size { mixed.swap(last, @below(last + 1)) }
  mixed
}

test "a seed always gives the same throws" {
  var dice = Dice(17)
  expect List.filled_by(4, _ => dice.below(1000)) == [728, 909, 582, 420]
}
