// The belongings and promises that a dream can offer, and the words for them.
import ../rules/rooms { Room }
import ../rules/ties { Tie }

// A bargain that has a `host` is struck with whoever lives there. Any other is a thing, which may
// be in any room, and PERCH in its words stands for where things lie in that one. A bargain can be
// undone in any room too, so `parting` never says that anyone is there.
pub data Bargain {
  tie: Tie,
  host: Room? = none,
  price: Tie? = none,
  clue: Text,
  label: Text,
  story: Text,
  undoing: Text,
  parting: Text,
}

pub const quarrels: List<(Bargain, Bargain)> = [
  (brass_key, silver_key),
  (lady_dance, captain_dance),
  (iron_key, no_iron),
  (paid_sibyl, paid_puppeteer),
  (sun_mask, moon_mask),
  (veil, sun_mask),
  (veil, moon_mask),
  (nightingale, silence),
  (stay, go_home),
]

const brass_key = Bargain {
  tie: :brass_key,
  clue: "A brass key lies PERCH.",
  label: "Borrow the brass key",
  story: "The key is warm, as if someone had only just let go of it.",
  undoing: "Give back the brass key",
  parting: "You leave the brass key PERCH, and feel a little easier to agree with.",
}

const silver_key = Bargain {
  tie: :silver_key,
  clue: "Someone has left a silver key PERCH.",
  label: "Borrow the silver key",
  story: "It weighs no more than a fish scale, and you have the feeling that it knows you.",
  undoing: "Give back the silver key",
  parting: "You put the silver key down PERCH. It tarnishes at once, out of pique.",
}

const iron_key = Bargain {
  tie: :iron_key,
  clue: "An iron key is gathering frost PERCH.",
  label: "Borrow the iron key",
  story: "It is so cold that it seems to be ringing.",
  undoing: "Give back the iron key",
  parting: "You leave the iron key PERCH. The feeling comes back into your hand.",
}

const sun_mask = Bargain {
  tie: :sun_mask,
  clue: "A sun mask is shining to itself PERCH.",
  label: "Put on the sun mask",
  story: "The ribbon ties itself, too tight, as she used to tie your hair.",
  undoing: "Give back the sun mask",
  parting: "The Sun sets PERCH. The air is cool on your face.",
}

const moon_mask = Bargain {
  tie: :moon_mask,
  clue: "A moon mask has risen PERCH.",
  label: "Put on the moon mask",
  story: "It fits so well that you wonder what you were wearing before.",
  undoing: "Give back the moon mask",
  parting: "You leave the Moon PERCH, still smiling.",
}

const veil = Bargain {
  tie: :veil,
  clue: "A black veil lies folded PERCH.",
  label: "Borrow the veil",
  story: "Through it, your one flame has seven small companions.",
  undoing: "Give back the veil",
  parting: "You fold the veil and leave it PERCH. It keeps the shape of your nose.",
}

const nightingale = Bargain {
  tie: :nightingale,
  clue: "A tame nightingale is hopping about PERCH.",
  label: "Borrow the nightingale",
  story: "The bird steps onto your shoulder, and begins at once on her scales.",
  undoing: "Let the nightingale go",
  parting: "The nightingale settles PERCH. The quiet closes over your head.",
}

const lady_dance = Bargain {
  tie: :lady_dance,
  host: :salon,
  clue: "She holds out a card on which only the last dance is free.",
  label: "Promise her the last dance",
  story: "She writes your name without asking what it is.",
  undoing: "Beg off the Lady’s dance",
  parting: "“Oh, good,” says the Lady’s voice, close to your ear. “I only like to be asked.”",
}

const captain_dance = Bargain {
  tie: :captain_dance,
  host: :map_room,
  clue: "“Stand up with me for the last dance,” she says, “and I’ll call you crew.”",
  label: "Promise her the last dance",
  story: "You shake on it. She offers the wrong hand, and so, from old habit, do you.",
  undoing: "Beg off the Captain’s dance",
  parting: "“Pity,” says the Captain’s voice, as if across a mile of water.",
}

const no_iron = Bargain {
  tie: :no_iron,
  host: :aviary,
  clue: "“My friends swear off iron,” she says. “We have all been in cages.”",
  label: "Swear to carry no iron",
  story: "The Birdkeeper looks in your pockets anyway, just as she did when you were small.",
  undoing: "Take back your oath on iron",
  parting: "A feather drifts down. “People do,” says the Birdkeeper’s voice.",
}

const silence = Bargain {
  tie: :silence,
  host: :music_room,
  clue: "She lays a finger on her lips, and waits for you to swear to it.",
  label: "Swear to keep silence",
  story: "You swear it without a sound. Even your heart lowers its voice.",
  undoing: "Take back your oath of silence",
  parting: "You cough. You can feel the Harpist wince, and let you off.",
}

const stay = Bargain {
  tie: :stay,
  host: :parlor,
  clue: "“I see you staying here forever,” she says. “It would help if you promised.”",
  label: "Promise to stay",
  story: "It is alarming how much of you means it.",
  undoing: "Say that you can’t stay",
  parting: "“I know,” says the Sibyl’s voice. “I only said that I saw it.”",
}

const go_home = Bargain {
  tie: :go_home,
  host: :cistern,
  clue: "“Say you’ll take me home,” she says, without looking up.",
  label: "Promise to take her home",
  story: "It is what you came to say. It sounds smaller than you expected.",
  undoing: "Say that you won’t make her go",
  parting: "The whole house lets out a long breath. It sounds like the Ferrywoman’s.",
}

const paid_sibyl = Bargain {
  tie: :paid_sibyl,
  host: :parlor,
  price: :coin,
  clue: "“A coin,” she says, “and you may tell everyone that I sent you.”",
  label: "Pay the Sibyl",
  story: "She bites the coin, and makes a mark on your palm that won’t rub off.",
  undoing: "Take back the coin from the Sibyl",
  parting: "You wish that you hadn’t paid the Sibyl, and there is your coin PERCH.",
}

const paid_puppeteer = Bargain {
  tie: :paid_puppeteer,
  host: :theater,
  price: :coin,
  clue: "She rattles her hat at you, for a coin.",
  label: "Pay the Puppeteer",
  story: "She ties a thread around your wrist. “Patron of the arts,” she says.",
  undoing: "Take back the coin from the Puppeteer",
  parting: "The Puppeteer’s thread slips off your wrist, and there is your coin PERCH.",
}
