// The true memories that a guest can carry out of the palace.

pub table Memory | title: Str    | text: Str {
  lullaby        | "The lullaby" | "Ilse was happy here. She set your mother’s lullaby into a music box, pin by pin."
  diary          | "The diary"   | "Ilse was wretched here. She wrote “I want to go home” on forty pages running."
}
