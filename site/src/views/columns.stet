// The parallel columns of prose. Each has a self's story, what it has, and what it can do next.
import icons { Icon }
import ../game
import ../rules/guest { Guest }
import ../rules/memories { Memory }
import ../rules/night { Move }
import ../rules/ties { Tie }
import ../story/chronicle { Column, Line }
import ../story/offers { Offer, objectors, offers }

pub view Columns() {
  <div class="selves">
    for who, column in game.told.columns {
      guest = game.told.night.selves.get(who) else continue
      <SelfColumn who={who} column={column} guest={guest}/>
    }
  </div>
}

view SelfColumn(who: Int, column: Column, guest: Guest) {
  live name = if game.told.columns.size == 1 { "You" } else { column.voice.title }

  <article id="self-{column.voice.name}" aria-label={@name} style.--voice={column.voice.color}>
    <h2>{@name}<small>" in the {guest.room.title}"</small></h2>
    <div class="prose" role="log" aria-label="Story" tabindex="0" follow={column.lines.size}>
      for line in column.lines { <Paragraph line={line}/> }
    </div>
    <Pockets guest={guest}/>
    <div class="offers" tabindex="-1">
      for offer in offers(game.chapter.palace, game.told, who) key offer.label {
        <OfferButton offer={offer}/>
      }
    </div>
  </article>
}

view Paragraph(line: Line) {
  <p
    style.--voice={line.voice.color}
    class.glass={line.topic == :mirror}
    class.memory={line.topic is :memory(_)}
  >
    match line.topic {
      :scene(room) => <b>"{room.title}. "</b>
      :memory(memory) => <b>"{memory.title}. "</b>
      :prose | :mirror => {}
    }
    {line.text}
  </p>
}

view Pockets(guest: Guest) {
  <ul class="pockets" aria-label="Memories, belongings and promises">
    for memory in Memory.all.filter(memory => guest.memories.has(memory)) {
      <li class="known" title={memory.text}><Icon name={icons.sparkle}/>{memory.title}</li>
    }
    for tie in Tie.all.filter(tie => guest.ties.has(tie)) { <TieChip tie={tie}/> }
  </ul>
}

view TieChip(tie: Tie) {
  live rivals = objectors(game.told, tie)

  <li class="tie" class.disputed={not @rivals.is_empty()}>
    <TieIcon tie={tie}/>
    {tie.label}
    if not @rivals.is_empty() { <i>" at odds with {@rivals.join(" and ")}"</i> }
  </li>
}

view TieIcon(tie: Tie) {
  <Icon
    name={match (tie.kind, tie.matter) {
      (:promise, _) => icons.handshake
      (_, :coin) => icons.coins
      (_, :face) => icons.venetian_mask
      (_, :noise) => icons.bird
      else => icons.key_round
    }}
  />
}

view OfferButton(offer: Offer) {
  live move = offer.turn.move

  <button
    class="plain offer"
    class.momentous={@move is :step_both_ways | :rejoin(_) | :leave}
    class.advised={game.hint is some(:next(turn, _)) and turn == offer.turn}
    aria-label={offer.label}
    aria-description={offer.obstacle else "Burns {@move.cost()} wax."}
    disabled={offer.obstacle is not none}
    on.click={game.play(offer.turn)}
  >
    <MoveIcon move={@move}/>
    <span>
      {offer.label}
      if offer.obstacle is some(why) { <small>{why}</small> }
    </span>
    <span class="cost">"−{@move.cost()}"</span>
  </button>
}

view MoveIcon(move: Move) {
  <Icon
    name={match move {
      :walk(_) => icons.footprints
      :step(:left) => icons.corner_up_left
      :step(:right) => icons.corner_up_right
      :step_both_ways => icons.split
      :perform(_) => icons.hand
      :rejoin(_) => icons.merge
      :leave => icons.door_open
    }}
  />
}
