// What each room looks like. Shapes are SVG paths, with the origin in the middle of the floor, in a
// room that's 200 wide and 100 high. The middle is left clear for the guest.
import ../rules/rooms { Room }

// `furniture` is filled in as a silhouette, and `gilt` is drawn over it in gold lines.
pub data Decor { wall: Text, furniture: Text, gilt: Text }

pub fn decor(room: Room) -> Decor {
  match room {
    :guest_room => Decor {
      wall: "#7a4a5e",
      furniture: "M-92 0v-62h3v40h50v-40h3V0h-3v-8h-50v8zM-95-68h62v7q-15 9-31 0q-16 9-31 0z"
        + "M-89-22q0-9 9-9t10 5h31v4zM46 0v-54q18-14 36 0V0h-4v-4h-28v4z",
      gilt: "M-93-65h58M-86-15h44M64-57v49M60-32v5M68-32v5",
    }
    :nursery => Decor {
      wall: "#a8695c",
      furniture: "M-90-9q28 12 56 0l1 3q-29 12-58 0zM-79-4l4-19q-6-2-9 6q-2-12 9-13h19l6-14l2-6l3 5"
        + "l10 9l-3 5l-8-3l-3 15l5 15h-4l-7-15h-16l-5 15zM36 0v-20h-3v-3h32v3h-3V0h-3v-20H39V0z"
        + "M41-23v-9h16v9zM41-32l13-10l1 2l-10 8z",
      gilt: "M-70-29q4 7 9 0M44-27h10M36-72h32M52-90v18M38-72v9M52-72v15M66-72v7"
        + "M38-63l3 3l-3 3l-3-3zM52-57l3 3l-3 3l-3-3zM66-65l3 3l-3 3l-3-3z",
    }
    :library => Decor {
      wall: "#4f6e52",
      furniture: "M-94 0v-66h-2v-4h56v4h-2V0zM40 0v-3l8-3v-22l-12-3l24-12l2 3l-10 11v23l8 3v3z",
      gilt: "M-91-47h46M-91-26h46M-91-6h46M-88-50v-11m4 11v-13m4 13v-10m7 10l-4-11m10 11v-12"
        + "m4 12v-10m9 10v-12m4 12v-9M-88-29v-12m5 12v-9m12 9v-13m4 13v-11m4 11v-12m8 12l-4-11"
        + "m10 11v-10M-88-9v-10m4 10v-12m4 12v-11m5 11l4-11m9 11v-12m4 12v-10m4 10v-12M39-36l19-9",
    }
    :cloakroom => Decor {
      wall: "#6d5a7e",
      furniture: "M-94 0v-62h62V0h-2v-59h-58V0zM-83-56l8 6l3 36h-21l2-36zM-64-56l8 6l2 28h-20l2-28z"
        + "M-45-56l8 6l2 40h-21l3-40zM38-62h28v22H38zM36 0v-16q16-8 32 0V0z",
      gilt: "M-83-48v28M-64-48v20M-45-48v32M44-55v5q2 2 3 0M52-55v5q2 2 3 0M60-55v5q2 2 3 0"
        + "M37-12h30M52-12v4",
    }
    :pantry => Decor {
      wall: "#8c6a42",
      furniture: "M-90 0q-6-14 0-28h20q6 14 0 28zM-64 0q-5-11 0-22h17q5 11 0 22zM-94-46h60v3h-60z"
        + "M-88-46v-12l3-2v-6h3v6l3 2v12zM-73-46q-5-14 3-15h6q8 1 3 15zM-52-46v-11h12v11z"
        + "M30 0v-24h40V0h-3v-19H33V0z",
      gilt: "M-92-8h24M-92-20h24M-65-6h19M-65-16h19M32-28q1.5 5 3 0m2 0q1.5 5 3 0m2 0q1.5 5 3 0"
        + "m2 0q1.5 5 3 0m2 0q1.5 5 3 0m2 0q1.5 5 3 0m2 0q1.5 5 3 0",
    }
    :hall => Decor {
      wall: "#59648f",
      furniture: "M-62 0v-5h3v-58l-4-5h20l-4 5v58h3V0zM44 0v-5h3v-58l-4-5h20l-4 5v58h3V0z"
        + "M-86 0v-3l4-3q-9-8-6-14h16q3 6-6 14l4 3v3zM-80-20q-16-14 0-30q16 16 0 30z",
      gilt: "M-55-60v52M-51-60v52M51-60v52M55-60v52",
    }
  }
}
