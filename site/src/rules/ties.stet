// A tie is something that a self has to answer for: a belonging or a promise. Each one settles a
// matter, and two ties contradict each other when they settle the same matter in different ways.

pub type Kind = belonging | promise

pub table Matter | reason: Str {
  keys           | "The palace lends a guest one key, and never two."
  dance          | "There is only one last dance."
  iron           | "Nobody can carry iron and keep that oath."
  coin           | "One coin can’t be in two places."
  face           | "You have only one face to cover."
  noise          | "That bird has never been quiet in her life."
  morning        | "Morning can only come one way."
}

// `account` follows a self's name in a sentence, as in "Amber holds the brass key".
pub table Tie    | kind: Kind | matter: Matter | label: Str                 | account: Str {
  brass_key      | :belonging | :keys          | "Brass key"                | "holds the brass key"
  silver_key     | :belonging | :keys          | "Silver key"               | "holds the silver key"
  lady_dance     | :promise   | :dance         | "Last dance: the Lady"     | "promised the last dance to the Lady"
  captain_dance  | :promise   | :dance         | "Last dance: the Captain"  | "promised the last dance to the Captain"
  iron_key       | :belonging | :iron          | "Iron key"                 | "holds the iron key"
  no_iron        | :promise   | :iron          | "To carry no iron"         | "swore to carry no iron"
  coin           | :belonging | :coin          | "The coin"                 | "still has the coin"
  paid_sibyl     | :belonging | :coin          | "Coin: with the Sibyl"     | "gave the coin to the Sibyl"
  paid_puppeteer | :belonging | :coin          | "Coin: with the Puppeteer" | "gave the coin to the Puppeteer"
  paid_ferry     | :belonging | :coin          | "Coin: spent on the ferry" | "spent the coin on the ferry"
  veil           | :belonging | :face          | "Black veil"               | "wears the black veil"
  nightingale    | :belonging | :noise         | "Nightingale"              | "carries the nightingale"
  silence        | :promise   | :noise         | "To keep silence"          | "swore to keep silence"
  sun_mask       | :belonging | :face          | "Sun mask"                 | "wears the sun mask"
  moon_mask      | :belonging | :face          | "Moon mask"                | "wears the moon mask"
  stay           | :promise   | :morning       | "To stay forever"          | "promised to stay forever"
  go_home        | :promise   | :morning       | "To take her home"         | "promised to take her home"
  her_choice     | :promise   | :morning       | "To let her choose"        | "promised to let her choose"
}

pub fn contradicts(one: Tie, other: Tie) -> Bool { one != other and one.matter == other.matter }

// Two selves who hold the same thing agree, and it never matters which of them is asked first.
claim every tie: Tie { not contradicts(tie, tie) }

claim every one: Tie {
  every other: Tie { contradicts(one, other) == contradicts(other, one) }
}

pub data Conflict { mine: Tie, theirs: Tie }

// Lists every contradiction between two sets of ties.
pub fn conflicts(mine: Set<Tie>, theirs: Set<Tie>) -> List<Conflict> {
  claim every conflict in result {
    mine.has(conflict.mine)
      and theirs.has(conflict.theirs)
      and contradicts(conflict.mine, conflict.theirs)
  }

  claim every one in mine {
    every other in theirs {
      if contradicts(one, other) { result.has(Conflict { mine: one, theirs: other }) }
    }
  }

  var found = List<Conflict>()
  for one in mine {
    for other in theirs {
      if contradicts(one, other) { found.push(Conflict { mine: one, theirs: other }) }
    }
  }

  found
}
