// The page and its saves name a night or a dream by one number, its `night_number`. The five nights
// count from 0, and dream 17 is 1017, which leaves room for more nights.
import unicode
import ./dreams/year { DreamNumber, dream }
import ./nights/chapter { Chapter }
import ./nights/nights { chapters }

const before_the_dreams = 1000

pub fn number_of(dream_number: DreamNumber) -> Int { before_the_dreams + dream_number }

// A save keeps a place under each number, so no dream may share one with a night or another dream.
pub proof fn each_dream_has_its_own_number(one: DreamNumber, other: DreamNumber) {
  claim number_of(one) >= chapters.size
  claim (number_of(one) == number_of(other)) == (one == other)
}

pub fn dream_at(night_number: Int) -> DreamNumber? {
  claim every number: DreamNumber { (result == number) == (night_number == number_of(number)) }

  if night_number <= before_the_dreams { return none }
  DreamNumber.of(night_number - before_the_dreams)
}

// A damaged save may name something that's neither a night nor a dream.
pub fn nearest_real(night_number: Int) -> Int {
  claim 0 <= result < chapters.size or dream_at(result) is not none
  claim if 0 <= night_number < chapters.size or dream_at(night_number) is not none {
    result == night_number
  }

  if dream_at(night_number) is none {
    night_number.clamp(0, chapters.size - 1)
  } else {
    night_number
  }
}

pub fn chapter_at(night_number: Int) -> Chapter {
  if dream_at(night_number) is some(number) { dream(number) } else { chapters[night_number] }
}

pub fn read_dream_number(typed: Str) -> DreamNumber? {
  DreamNumber.of(try unicode.trim(typed).bytes.parse_digits(10))
}

test read_dream_number {
  "1"                            => some(1)
  "365"                          => some(365)
  " 017 "                        => some(17)
  "\u{a0}17\t"                   => some(17)
  "0000000000000000000000000017" => some(17)
  ""                             => none
  " "                            => none
  "0"                            => none
  "366"                          => none
  "-1"                           => none
  "2.5"                          => none
  "1e2"                          => none
  "1 7"                          => none
  "17a"                          => none
  "18446744073709551633"         => none
}
