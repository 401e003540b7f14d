// Turns a puzzle into a chapter that can be played. Whatever a sentence says of another room, a
// door or a mirror is read from the palace itself.
import ../nights/chapter { Chapter }
import ../rules/palace { Deed, Door, Lock, Mirror, Palace, Place, Several }
import ../rules/rooms { Room }
import ../rules/ties { Tie }
import ./dice { Dice }
import ./layout { Cell, Link }
import ./puzzle { Deal, Find, Puzzle }
import ./settings { setting_of }

const spare_wax = 8

pub fn tell_dream(title: Str, puzzle: Puzzle, least_wax: Size, edit dice: Dice) -> Chapter {
  var deeds = puzzle.deals.map(deal => striking(puzzle, deal))
    + puzzle.finds.map(find => finding(puzzle, find))
    + puzzle.deals.flat_map(deal => deal.undone_at.map(cell => undoing(puzzle, deal, cell)))
  untold = copy deeds
  for edit deed in deeds {
    if deed.gains is some(tie) { deed.story.add(" {where_to_give_up(untold, tie)}") }
  }

  brought = puzzle.deals.filter_map(deal => deal.bargain.price).first()
  var opening = "{one_of(openings, edit dice)} {mirror_counts[puzzle.layout.mirrors.size - 1]}"
  if brought is some(tie) {
    opening.add(" You have a single coin. {where_to_give_up(deeds, tie)}")
  }

  Chapter {
    title,
    opening,
    ending: "{one_of(endings, edit dice)} {one_of(wakings, edit dice)}",
    least_wax,
    palace: Palace {
      places: puzzle.layout.cells.map(cell => place(puzzle, cell, edit dice)),
      doors: puzzle.layout.links.map(link => door(puzzle, link)),
      deeds,
      wax: least_wax + spare_wax,
      memories_needed: Several.of(puzzle.memories_needed()) else panic("a dream has two memories"),
      brought,
    },
  }
}

fn one_of(choices: [Text], edit dice: Dice) -> Text { choices[dice.below(choices.size)] }

fn set_in(words: Str, room: Room) -> Text { words.replace("PERCH", setting_of(room).perch) }

fn striking(puzzle: Puzzle, deal: Deal) -> Deed {
  bargain = deal.bargain
  Deed {
    room: puzzle.rooms[deal.at],
    label: bargain.label,
    story: bargain.story,
    loses: bargain.price,
    gains: bargain.tie,
  }
}

fn undoing(puzzle: Puzzle, deal: Deal, cell: Cell) -> Deed {
  (bargain, room) = (deal.bargain, puzzle.rooms[cell])
  Deed {
    room,
    label: bargain.undoing,
    story: set_in(bargain.parting, room),
    loses: bargain.tie,
    gains: bargain.price,
  }
}

fn finding(puzzle: Puzzle, find: Find) -> Deed {
  room = puzzle.rooms[find.at]
  found = find.discovery
  Deed {
    room,
    label: found.label,
    story: found.story,
    needs: find.needs,
    recalls: find.recalls,
    teaches: found.memory,
  }
}

fn where_to_give_up(deeds: [Deed], tie: Tie) -> Text {
  doing = match (tie.kind, tie) {
    (:promise, _) => "take that promise back"
    (_, :coin) => "spend it"
    (_, :paid_sibyl | :paid_puppeteer) => "have your coin back"
    else => "give back the {tie.label.lower_ascii()}"
  }

  rooms = deeds.filter(deed => deed.loses == tie).map(deed => deed.room.whereabouts())
  if rooms.is_empty() {
    return "There is no room in this dream where you can {doing}."
  }

  "You can {doing} {rooms.join(" or ")}."
}

fn door(puzzle: Puzzle, link: Link) -> Door {
  lock: Lock = match puzzle.locks.get(link) {
    some(tie) => :needs(tie)
    none => if link.way == :hidden { :hidden } else { :open }
  }

  Door { outer: puzzle.rooms[link.outer], inner: puzzle.rooms[link.inner], lock }
}

// The plan may not have reached the edges of the space that it was drawn in.
fn place(puzzle: Puzzle, cell: Cell, edit dice: Dice) -> Place {
  (room, cells) = (puzzle.rooms[cell], puzzle.layout.cells)
  mirror: Mirror? = if puzzle.layout.mirrors.has(cell) {
    Mirror { left: puzzle.rooms[cell.beside(-1)], right: puzzle.rooms[cell.beside(1)] }
  } else {
    none
  }

  var scene = [one_of(setting_of(room).scenes, edit dice)] + clues(puzzle, cell)
  if mirror is some(glass) { scene.push(describe_mirror(glass, edit dice)) }
  for link in puzzle.layout.links {
    if link.way == :locked and link.inner == cell { scene.push(warn_of_lock(puzzle, link)) }
  }

  Place {
    room,
    column: cell.column - (cells.map(other => other.column).min() else 0),
    floor: cell.floor - (cells.map(other => other.floor).min() else 0),
    scene: scene.join(" "),
    mirror,
  }
}

// A host's words follow the scene, where she was last named, and things come at the end.
fn clues(puzzle: Puzzle, cell: Cell) -> List<Text> {
  room = puzzle.rooms[cell]
  here = puzzle.deals.filter(deal => deal.at == cell).map(deal => deal.bargain)
  here.filter(bargain => bargain.host is not none).map(bargain => bargain.clue)
    + puzzle.finds.filter(find => find.at == cell).map(find => set_in(clue_to(find), room))
    + here.filter(bargain => bargain.host is none).map(bargain => set_in(bargain.clue, room))
}

fn clue_to(find: Find) -> Text {
  found = find.discovery
  var terms = find.needs.map(tie => Text(tie.account))
  if not find.recalls.is_empty() {
    terms.push("remembers both {find.recalls.map(memory => "“{memory.title}”").join(" and ")}")
  }

  if terms.is_empty() { return found.clue }
  "{found.clue} {found.yields} only for one who {terms.join(" and ")}."
}

fn describe_mirror(mirror: Mirror, edit dice: Dice) -> Text {
  (left, right) = (mirror.left.title, mirror.right.title)
  match dice.below(3) {
    0 => "A tall mirror has the {left} in its left half, and the {right} in its right."
    1 => "The mirror can’t decide. On the left it shows the {left}, and on the right the {right}."
    else => "In the mirror you are already leaving, left for the {left} and right for the {right}."
  }
}

fn warn_of_lock(puzzle: Puzzle, link: Link) -> Text {
  way = if link.outer.floor == link.inner.floor { "door" } else { "stair" }
  "The {way} to the {puzzle.rooms[link.outer].title} locks behind you, and lets back only one who "
    + "{puzzle.locks[link].account}."
}

const openings: List<Text> = [
  "You dream that you wake, and that the palace has been shuffled and dealt again.",
  "You blew out the candle. You remember doing it. Here it is, in your hand, burning.",
  "All night there has been a sound of furniture being moved, and now you see that it was the rooms.",
  "In the dream you know this palace perfectly, and nothing is where you know it is.",
  "Somebody said your name, in Ilse’s voice, and you got up without waking.",
  "The palace has turned over in its sleep, and its rooms have all slid to new places.",
  "It is the same night as ever, but someone has told it from memory, and got it wrong.",
  "You are late for something, and barefoot, and the house has been built again while you looked for "
    + "your shoes.",
  "You fall asleep counting rooms, and they take it as an invitation.",
  "Ilse used to tell you her dreams at breakfast, at great length. This appears to be one of them.",
]

const mirror_counts: List<Text> = [
  "There is one mirror, and it has been waiting up for you.",
  "There are two mirrors. You had better be careful how many of you there are.",
  "There are three mirrors, and only the one candle to go round.",
]

const endings: List<Text> = [
  "None of it agrees, and all of it is true, and in the dream this gives you no trouble at all.",
  "You carry it all out in both hands, like a basin that is too full, and you don’t spill a drop.",
  "Behind you the rooms are already changing places, like children when the music stops.",
  "For a moment you have the whole of her, from every side at once, and she is laughing at you.",
  "You count yourself once more, to be sure, and there is only one, and she knows everything.",
  "You turn to tell Ilse what you have found out. “I know,” she would say. “I was there.”",
  "The gate closes with the sound of a book, and you have not lost your place.",
  "It seems very simple now. You will certainly remember it in the morning.",
]

const wakings: List<Text> = [
  "You wake with wax on your thumb.",
  "You wake on one side of the bed, though both are warm.",
  "You wake, and lie still, until you are sure that everyone has.",
  "When you wake, the candle has not been lit.",
  "You wake humming, in parts.",
]
