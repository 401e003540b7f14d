// What each room looks like. Shapes are SVG paths, with the origin in the middle of the floor, in a
// room that's 200 wide and 100 high. The middle is left clear for the guest.
import ../rules/rooms { Room }

// `furniture` is filled in as a silhouette, and `gilt` is drawn over it in gold lines.
// The people who live here all have the same figure, so a `resident` is only what she wears.
pub data Decor { wall: Text, furniture: Text, gilt: Text, resident: Text? = none }

pub fn decor(room: Room) -> Decor {
  match room {
    :guest_room => Decor {
      wall: "#7a4a5e",
      furniture: "M-92 0v-62h3v40h50v-40h3V0h-3v-8h-50v8zM-95-68h62v7q-15 9-31 0q-16 9-31 0z"
        + "M-89-22q0-9 9-9t10 5h31v4zM46 0v-54q18-14 36 0V0h-4v-4h-28v4z",
      gilt: "M-93-65h58M-86-15h44M64-57v49M60-32v5M68-32v5",
    }
    :nursery => Decor {
      wall: "#a8695c",
      furniture: "M-90-9q28 12 56 0l1 3q-29 12-58 0zM-79-4l4-19q-6-2-9 6q-2-12 9-13h19l6-14l2-6l3 5"
        + "l10 9l-3 5l-8-3l-3 15l5 15h-4l-7-15h-16l-5 15zM36 0v-20h-3v-3h32v3h-3V0h-3v-20H39V0z"
        + "M41-23v-9h16v9zM41-32l13-10l1 2l-10 8z",
      gilt: "M-70-29q4 7 9 0M44-27h10M36-72h32M52-90v18M38-72v9M52-72v15M66-72v7"
        + "M38-63l3 3l-3 3l-3-3zM52-57l3 3l-3 3l-3-3zM66-65l3 3l-3 3l-3-3z",
    }
    :library => Decor {
      wall: "#4f6e52",
      furniture: "M-94 0v-66h-2v-4h56v4h-2V0zM40 0v-3l8-3v-22l-12-3l24-12l2 3l-10 11v23l8 3v3z",
      gilt: "M-91-47h46M-91-26h46M-91-6h46M-88-50v-11m4 11v-13m4 13v-10m7 10l-4-11m10 11v-12"
        + "m4 12v-10m9 10v-12m4 12v-9M-88-29v-12m5 12v-9m12 9v-13m4 13v-11m4 11v-12m8 12l-4-11"
        + "m10 11v-10M-88-9v-10m4 10v-12m4 12v-11m5 11l4-11m9 11v-12m4 12v-10m4 10v-12M39-36l19-9",
    }
    :cloakroom => Decor {
      wall: "#6d5a7e",
      furniture: "M-94 0v-62h62V0h-2v-59h-58V0zM-83-56l8 6l3 36h-21l2-36zM-64-56l8 6l2 28h-20l2-28z"
        + "M-45-56l8 6l2 40h-21l3-40zM38-62h28v22H38zM36 0v-16q16-8 32 0V0z",
      gilt: "M-83-48v28M-64-48v20M-45-48v32M44-55v5q2 2 3 0M52-55v5q2 2 3 0M60-55v5q2 2 3 0"
        + "M37-12h30M52-12v4",
    }
    :pantry => Decor {
      wall: "#8c6a42",
      furniture: "M-90 0q-6-14 0-28h20q6 14 0 28zM-64 0q-5-11 0-22h17q5 11 0 22zM-94-46h60v3h-60z"
        + "M-88-46v-12l3-2v-6h3v6l3 2v12zM-73-46q-5-14 3-15h6q8 1 3 15zM-52-46v-11h12v11z"
        + "M30 0v-24h40V0h-3v-19H33V0z",
      gilt: "M-92-8h24M-92-20h24M-65-6h19M-65-16h19M32-28q1.5 5 3 0m2 0q1.5 5 3 0m2 0q1.5 5 3 0"
        + "m2 0q1.5 5 3 0m2 0q1.5 5 3 0m2 0q1.5 5 3 0m2 0q1.5 5 3 0",
    }
    :hall => Decor {
      wall: "#59648f",
      furniture: "M-62 0v-5h3v-58l-4-5h20l-4 5v58h3V0zM44 0v-5h3v-58l-4-5h20l-4 5v58h3V0z"
        + "M-86 0v-3l4-3q-9-8-6-14h16q3 6-6 14l4 3v3zM-80-20q-16-14 0-30q16 16 0 30z",
      gilt: "M-55-60v52M-51-60v52M51-60v52M55-60v52",
    }
    :salon => Decor {
      wall: "#a83a4c",
      furniture: "M-90 0l2-9q-8-8-4-22q8-8 14 2q2 9 12 9h26q8 0 6 9L-34 0h-3l-3-8h-42l-5 8z"
        + "M-72-68h28v24h-28z",
      gilt: "M-86-13h48M-70-66h24v20h-24zM-66-49l6-9l4 5l3-3l4 7",
      resident: "M-20 0q2-24 16-30h8q14 6 16 30zM1-49q2-14 12-14q-8 5-9 15zM-9-34l-11-6q5-8 13-7z",
    }
    :balcony => Decor {
      wall: "#34508a",
      furniture: "M-100-24h200v3h-200zM-92 0v-22h4V0zM-76 0v-22h4V0zM-60 0v-22h4V0zM-44 0v-22h4V0z"
        + "M-28 0v-22h4V0zM24 0v-22h4V0zM72 0v-22h4V0zM88 0v-22h4V0zM38 0l11-38h3L63 0h-3l-9.5-32L41 0z"
        + "M34-50l2-4l34 12l-3 8z",
      gilt: "M45-51l-2 5M60-45l-2 7M-70-56v4m-2-2h4M-48-66v4m-2-2h4M-36-44v4m-2-2h4",
    }
    :map_room => Decor {
      wall: "#3c7684",
      furniture: "M-88 0v-2l9-3v-7a14 14 0 1 1 4 0v7l9 3v2zM-66-72h38v26h-38z",
      gilt: "M-91-26h28M-77-40q-12 14 0 28q12-14 0-28M-62-52q4-14 12-8t16-8M-37-55l4 4m0-4l-4 4",
      resident: "M-12-48q12-14 24 0q-12 3-24 0zM-9-37h18v3h-18zM7-22l12 16l-1 1l-12-15z",
    }
    :clock_room => Decor {
      wall: "#7d6e3c",
      furniture: "M-82-42a20 20 0 1 1 40 0a20 20 0 1 1-40 0zM-80 0v-16h36V0h-3v-12h-30V0z"
        + "M42 0v-8h3v-38h-3v-16q11-12 22 0v16h-3v38h3v8z",
      gilt: "M-78-42a16 16 0 1 1 32 0a16 16 0 1 1-32 0M-62-42v-13M-62-42l1.5-9M-72-18q5-3 10 0q5-3 10 0"
        + "M47-55a6 6 0 1 1 12 0a6 6 0 1 1-12 0M53-55v-5M53-44l2 24m-3 3a3 3 0 1 1 6 0a3 3 0 1 1-6 0",
    }
    :gallery => Decor {
      wall: "#70446e",
      furniture: "M-90-64h24v32h-24zM-58-58h22v26h-22zM38-66h28v36H38zM-84 0v-12h42V0h-3v-8h-36V0z",
      gilt: "M-88-62h20v28h-20zM-56-56h18v22h-18zM40-64h24v32H40zM-84-35q0-9 6-9a4 4 0 1 1 1 0q5 0 5 9"
        + "M-52-35q0-7 5-7a3.5 3.5 0 1 1 1 0q4 0 4 7M45-33q0-11 7-11a5 5 0 1 1 1 0q6 0 6 11",
    }
    :ballroom => Decor {
      wall: "#a8803e",
      furniture: "M-92 0v-20h6q6-8 26-8l-24-20l2-2l32 24h10v12h-3V0h-3v-14h-43V0z"
        + "M46 0v-6q-12-4-6-16q4-4 1-8q0-6 5-7v-18h3v18q5 1 5 7q-3 4 1 8q6 12-6 16v6z",
      gilt: "M-48-96v20M-64-76q16 16 32 0M-56-76q8 10 16 0M-64-76v-4M-32-76v-4M-48-76v12"
        + "M48-96v20M32-76q16 16 32 0M40-76q8 10 16 0M32-76v-4M64-76v-4M48-76v12M47.5-50v38M-88-17h44",
    }
    :parlor => Decor {
      wall: "#64409a",
      furniture: "M-84 0q4-14 2-24h40q-2 10 2 24zM-68-24l2-4a9 9 0 1 1 8 0l2 4z"
        + "M-100-98h16q2 34-12 52q6 20 4 46h-8z",
      gilt: "M-67-37a5 5 0 0 1 5-5M-82-19q5 5 10 0q5 5 10 0q5 5 10 0q5 5 10 0M-62-52v-5M-73-48l-4-4"
        + "M-51-48l4-4",
      resident: "M-7-46q-2-13 7-13t7 13zM-6-38q-9 12-9 24l15-8l15 8q0-12-9-24z",
    }
    :chapel => Decor {
      wall: "#6a7090",
      furniture: "M-90 0v-18h-3v-4h60v4h-3V0zM36 0v-26h3v14h16V0h-3v-8H39v8zM60 0v-26h3v14h14V0h-3v-8H63v8z",
      gilt: "M-84-23v-10m7 10v-13m7 13v-16m7 16v-20m7 20v-16m7 16v-13m7 13v-10M-84-12h42"
        + "M42-58a11 11 0 1 1 22 0a11 11 0 1 1-22 0M53-69v22M42-58h22M45-66l16 16M61-66L45-50",
    }
    :theater => Decor {
      wall: "#9a4438",
      furniture: "M-90 0v-62l26-10l26 10V0zM-83-56v28h38v-28z",
      gilt: "M-83-56q10 12 19 0q9 12 19 0M-69-52v9M-59-52v9M-64-43a2 2 0 1 1 .1 0v7l-3 6m3-6l3 6"
        + "M-69-42l5 3l5-3M-84-20h40M-84-8h40",
      resident: "M-8-48h3v-11h10v11h3v2h-16zM-5-35l-12-10l1-2l13 8zM-24-48h14v1.5h-14z",
    }
    :cistern => Decor {
      wall: "#2c6478",
      furniture: "M-92-26q6 14 20 15h34q12-2 18-13q-2 20-20 22h-34q-18-4-18-24zM-100-4h200v4h-200z",
      gilt: "M-76-8h38M-96-2q4-3 8 0M-16-2q4-3 8 0q4 3 8 0M20-2q4-3 8 0",
      resident: "M-14-45l14-10l14 10zM-16-62h1.6l6 62h-1.6z",
    }
    :jetty => Decor {
      wall: "#3a5c70",
      furniture: "M-100-5h200v3h-200zM-72 0v-62h22v3h-19V0zM-60-44q0-12 7-13q7 1 7 13z"
        + "M46 0v-20h-6v-16h16v16h-6V0zM66 0v-14h6V0zM-92 0v-14h6V0z",
      gilt: "M-60-44h14M-53-44v4M44-30h8M-86-11q8 8 14-4",
    }
    :orangery => Decor {
      wall: "#5c8448",
      furniture: "M-76 0l-3-14h10v-16a17 17 0 1 1 3 0v16h10l-3 14zM44 0l-3-12h8v-14a14 14 0 1 1 3 0v14h8l-3 12z",
      gilt: "M-76-50a2 2 0 1 1 .1 0M-62-54a2 2 0 1 1 .1 0M-66-38a2 2 0 1 1 .1 0M45-40a2 2 0 1 1 .1 0"
        + "M56-34a2 2 0 1 1 .1 0M-77-10h19M43-8h15",
    }
    :armory => Decor {
      wall: "#62707c",
      furniture: "M-88 0v-56l-3-2l4-14l4 14l-3 2V0zM-72 0v-50q-9 0-9-9q9 1 9-4v-8h2V0zM-56 0v-56l-3-2l4-14"
        + "l4 14l-3 2V0zM-94-22h48v3h-48zM42 0l3-26l-2-12l-9 6l-2-3l12-11h5q-5-14 3-14t3 14h6l4 20h-3"
        + "l-4-12l-1 12l3 26h-7l-3-22l-3 22z",
      gilt: "M48-53h7M46-27h12M52-43v13",
    }
    :aviary => Decor {
      wall: "#3e8a74",
      furniture: "M-88 0v-3h40v3zM-74-26q-2-8 5-9q1-5 5-4l4 1l-4 2q1 9-7 10l-9 4z"
        + "M-42-62q6-5 9 1q5-6 10-2q-6 1-10 7q-3-5-9-6z",
      gilt: "M-86-3v-40a18 18 0 0 1 36 0v40M-77-3v-42q2-14 9-16q7 2 9 16v42M-68-66v63M-86-24h36M-86-43h36",
      resident: "M-5-35l-12-3v-2l13 1zM-19-40q-3-7 3-8l4 1l-3 2q1 5-4 5zM2-48q8-10 12-6q-6 1-10 8z",
    }
    :dressing_room => Decor {
      wall: "#9a5c7c",
      furniture: "M-92 0v-54l16-5l16 5l16-5V0l-16-2l-16 2l-16-2zM44 0v-2l7-2v-12h-10q2-12 7-16l-3-12l6-3v-4h3v4"
        + "l6 3l-3 12q5 4 7 16h-10v12l7 2v2z",
      gilt: "M-76-56v54M-60-52v48M-88-20q6-16 9-24M-72-18q6-14 8-24M48-32h9",
    }
    :music_room => Decor {
      wall: "#7c5c9c",
      furniture: "M-80 0v-64q10-8 20 2t24 8L-66 0zM-76-6h7l26-44q-12 0-20-8t-13-4zM-92 0v-3h36v3z",
      gilt: "M-72-60v52M-67-59v47M-62-55v35M-57-52v24M-52-50v14",
      resident: "M2-48q8 2 5 16q-1 8 3 12q-8-2-7-14z",
    }
  }
}
