// The parallel columns of prose. Each has a self's story, what it has, and what it can do next.
import icons { Icon }
import ../game
import ../rules/guest { Guest }
import ../rules/memories { Memory }
import ../rules/ties { Tie }
import ../story/chronicle { Column, Line }
import ../story/offers { objectors }
import ./choices { Choices }
import ./in_view { column_id }

pub view Columns() {
  <div class="selves">
    for who, column in game.told.columns {
      guest = game.told.night.selves.get(who) else continue
      <SelfColumn who={who} column={column} guest={guest}/>
    }
  </div>
}

view SelfColumn(who: Int, column: Column, guest: Guest) {
  live name = if game.told.columns.size == 1 { "You" } else { column.voice.title }

  <article id={column_id(column.voice)} aria-label={@name} style.--voice={column.voice.color}>
    <h2>{@name}<small>" {guest.room.whereabouts()}"</small></h2>
    <Prose column={column}/>
    <Pockets guest={guest}/>
    <Choices who={who} room={guest.room}/>
  </article>
}

// The box is laid out from the bottom up, so that it stays at its end when it changes size.
view Prose(column: Column) {
  task show_the_latest {
    restart on column.lines.size

    Window.scroll("prose-{column.voice.name}", 0, 0)
  }

  <div id="prose-{column.voice.name}" class="prose" role="log" aria-label="Story" tabindex="0">
    <div>
      for line in column.lines { <Paragraph line={line}/> }
    </div>
  </div>
}

view Paragraph(line: Line) {
  <p
    style.--voice={line.voice.color}
    class.glass={line.topic == :mirror}
    class.memory={line.topic is :memory(_)}
  >
    match line.topic {
      :scene(room) => <b>"{room.title}. "</b>
      :memory(memory) => <b>"{memory.title}. "</b>
      :prose | :mirror => {}
    }
    {line.text}
  </p>
}

view Pockets(guest: Guest) {
  <ul class="pockets" aria-label="Memories, belongings and promises">
    for memory in Memory.all.filter(memory => guest.memories.has(memory)) {
      <li class="known" title={memory.text}><Icon name={icons.sparkle}/>{memory.title}</li>
    }
    for tie in Tie.all.filter(tie => guest.ties.has(tie)) { <TieChip tie={tie}/> }
  </ul>
}

view TieChip(tie: Tie) {
  live rivals = objectors(game.told, tie)

  <li class="tie" class.disputed={not @rivals.is_empty()}>
    <TieIcon tie={tie}/>
    <span>
      {tie.label}
      if not @rivals.is_empty() { <i>" at odds with {@rivals.join(" and ")}"</i> }
    </span>
  </li>
}

view TieIcon(tie: Tie) {
  <Icon
    name={match (tie.kind, tie.matter) {
      (:promise, _) => icons.handshake
      (_, :coin) => icons.coins
      (_, :face) => icons.venetian_mask
      (_, :noise) => icons.bird
      else => icons.key_round
    }}
  />
}
