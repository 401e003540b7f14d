// The nights, in the order of the story.
import ./chapter { Chapter }
import ./cold_iron
import ./ilse
import ./last_dance
import ./one_coin
import ./two_keys

pub const chapters: List<Chapter> = [
  two_keys.night,
  last_dance.night,
  one_coin.night,
  cold_iron.night,
  ilse.night,
]
