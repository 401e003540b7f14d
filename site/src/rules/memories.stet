// The true memories that a guest can carry out of the palace.

pub table Memory | title: Str           | text: Str {
  lullaby        | "The lullaby"        | "Ilse was happy here. She set your mother’s lullaby into a music box, pin by pin."
  diary          | "The diary"          | "Ilse was wretched here. She wrote “I want to go home” on forty pages running."
  red_dress      | "The red dress"      | "Ilse stayed to the end of the ball. She was still dancing at dawn."
  midnight       | "The midnight coach" | "Ilse left the ball at midnight, and asked the way to the sea."
  scar           | "The scar"           | "The Captain’s thumb has a scar that you gave your sister when you were six."
  cards          | "The cards"          | "Ilse was tricked. Nobody told her that the mirrors would keep what they were given."
  puppets        | "The play"           | "Ilse knew just what she was doing. She stepped both ways six times, laughing."
  stub           | "The stub"           | "Ilse had a candle like yours. It went out while there were seven of her."
  quarrel        | "The quarrel"        | "Ilse tried to rejoin. All seven met, and not one would give anything back."
  harp           | "The harp"           | "Ilse never really tried. Each of her was waiting for someone to ask."
  sleep_talk     | "The nightingale"    | "Awake, none of them knows you. Asleep, all seven say your name."
  last_verse     | "The last verse"     | "It needn’t be her own candle. Any flame will do, if it is freely shared."
  staying        | "Staying"            | "Ilse wants to stay. Nobody here has asked her to be only one thing."
  going          | "Going"              | "Ilse wants to come home. She has rowed toward the gate every night for a year."
  forgiven       | "The Sun"            | "Ilse forgave you long ago for not coming with her to the ball."
  unforgiven     | "The Moon"           | "Ilse has not forgiven you. She kept a chair for you all evening."
  whole          | "Ilse"               | "All of it is true, and there is room for it in one person."
}
