// The parallel columns of prose. Each has a self's story, what it has, and what it can do next.
import browser
import icons { Icon }
import ../game
import ../rules/guest { Guest }
import ../rules/memories { Memory }
import ../rules/ties { Tie }
import ../story/chronicle { Column, Line }
import ../story/offers { objectors }
import ../story/voices { Voice }
import ./choices { Choices }

pub view Columns() {
  <div class="selves">
    for who, column in game.told.columns {
      guest = game.told.night.selves.get(who) else continue
      <SelfColumn who={who} column={column} guest={guest}/>
    }
  </div>
}

// This only slides the columns sideways. `Window.scroll_into_view` would scroll the page too.
pub action slide_to(voice: Voice) {
  restart if running

  await next_draw()
  (row, distance) = slide_needed(voice) else return
  row.scroll_by(left: distance)
}

// Brings all of the advised offer into view, and keeps the notice there if both can fit.
// The offer takes the focus, but that doesn't scroll to one that's partly in the window.
pub fn show_advised(voice: Voice) {
  // The row would snap back from a slide that went only as far as the offer.
  if slide_needed(voice) is some((row, distance)) { row.scroll_by(left: distance) }

  offer = document.get_element_by_id("advised") else return
  notice = document.get_element_by_id("notice") else return
  both = offer.get_bounding_client_rect().bottom - notice.get_bounding_client_rect().top
  excess = both - F64(Window.size().1)
  if excess > 0.0 and offer.closest(".selves") is some(row) { row.scroll_by(top: excess.ceil()) }
  Window.scroll_into_view("advised")
}

// Whether any part of this column is past the side of the screen.
pub fn has_slid_off(voice: Voice) -> Bool { slide_needed(voice) is not none }

// The row, and how far it has to slide to center this column, unless all of that shows already.
fn slide_needed(voice: Voice) -> (Element, F64)? {
  column = try document.get_element_by_id("self-{voice.name}")
  row = try column.parent_element
  (inner, outer) = (column.get_bounding_client_rect(), row.get_bounding_client_rect())
  if outer.left <= inner.left and inner.right <= outer.right { return none }
  (row, (inner.left + inner.right - outer.left - outer.right) / 2.0)
}

view SelfColumn(who: Int, column: Column, guest: Guest) {
  live name = if game.told.columns.size == 1 { "You" } else { column.voice.title }

  <article id="self-{column.voice.name}" aria-label={@name} style.--voice={column.voice.color}>
    <h2>{@name}<small>" {guest.room.whereabouts()}"</small></h2>
    <Prose column={column}/>
    <Pockets guest={guest}/>
    <Choices who={who} room={guest.room}/>
  </article>
}

// The box is laid out from the bottom up, so that it stays at its end when it changes size.
view Prose(column: Column) {
  task show_the_latest {
    restart on column.lines.size

    Window.scroll("prose-{column.voice.name}", 0, 0)
  }

  <div id="prose-{column.voice.name}" class="prose" role="log" aria-label="Story" tabindex="0">
    <div>
      for line in column.lines { <Paragraph line={line}/> }
    </div>
  </div>
}

view Paragraph(line: Line) {
  <p
    style.--voice={line.voice.color}
    class.glass={line.topic == :mirror}
    class.memory={line.topic is :memory(_)}
  >
    match line.topic {
      :scene(room) => <b>"{room.title}. "</b>
      :memory(memory) => <b>"{memory.title}. "</b>
      :prose | :mirror => {}
    }
    {line.text}
  </p>
}

view Pockets(guest: Guest) {
  <ul class="pockets" aria-label="Memories, belongings and promises">
    for memory in Memory.all.filter(memory => guest.memories.has(memory)) {
      <li class="known" title={memory.text}><Icon name={icons.sparkle}/>{memory.title}</li>
    }
    for tie in Tie.all.filter(tie => guest.ties.has(tie)) { <TieChip tie={tie}/> }
  </ul>
}

view TieChip(tie: Tie) {
  live rivals = objectors(game.told, tie)

  <li class="tie" class.disputed={not @rivals.is_empty()}>
    <TieIcon tie={tie}/>
    <span>
      {tie.label}
      if not @rivals.is_empty() { <i>" at odds with {@rivals.join(" and ")}"</i> }
    </span>
  </li>
}

view TieIcon(tie: Tie) {
  <Icon
    name={match (tie.kind, tie.matter) {
      (:promise, _) => icons.handshake
      (_, :coin) => icons.coins
      (_, :face) => icons.venetian_mask
      (_, :noise) => icons.bird
      else => icons.key_round
    }}
  />
}
