// The buttons for what one self can do next.
import icons { Icon }
import ../game
import ../rules/night { Move }
import ../rules/rooms { Room }
import ../story/offers { Offer, offers }
import ./in_view { advised_id, show_notice }

pub view Choices(who: Int, room: Room) {
  <div class="offers" tabindex="-1">
    for offer in offers(game.chapter.palace, game.told, who) key offer.label {
      <OfferButton offer={offer} room={room}/>
    }
  </div>
}

view OfferButton(offer: Offer, room: Room) {
  live move = offer.turn.move
  live is_advised = game.hint is some(:next(turn, _)) and turn == offer.turn

  fn press() {
    game.play(offer.turn)
    if game.refused is not none { show_notice() }
  }

  <button
    id={if @is_advised { some(advised_id) } else { none }}
    class="plain offer"
    class.momentous={@move is :step_both_ways | :rejoin(_) | :leave}
    class.brief={@move is :walk(_) | :step(_) | :rejoin(_) and offer.obstacle is none}
    class.advised={@is_advised}
    autofocus={@is_advised}
    aria-label={offer.label}
    aria-description={offer.obstacle else "Burns {@move.cost()} wax."}
    disabled={offer.obstacle is not none}
    on.click={press()}
  >
    <MoveIcon move={@move} from={room}/>
    <span>
      if @move is :walk(to) { {to.title} } else { {offer.label} }
      if offer.obstacle is some(why) { <small>{why}</small> }
    </span>
    <span class="cost">"−{@move.cost()}"</span>
  </button>
}

view MoveIcon(move: Move, from: Room) {
  <Icon
    name={match move {
      :walk(to) => match game.chapter.palace.heading(from, to) {
        :left => icons.arrow_left
        :right => icons.arrow_right
        :up => icons.arrow_up
        :down => icons.arrow_down
      }
      :step(:left) => icons.chevrons_left
      :step(:right) => icons.chevrons_right
      :step_both_ways => icons.split
      :perform(_) => icons.hand
      :rejoin(_) => icons.merge
      :leave => icons.door_open
    }}
  />
}
