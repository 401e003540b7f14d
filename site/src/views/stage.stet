// The canvas, what a pointer does on it, and the loop that paints it.
import browser
import ../game
import ../paint/brush { fit }
import ../paint/cast { Cast }
import ../paint/picture { paint, paint_invitation, paint_refusal }
import ../paint/plan { Plan, Point }
import ../rules/rooms { Room }
import ../story/clicks { turn_for_room }
import ../story/offers { label }
import ./columns

// Any narrower, and the candle would leave no room for a palace.
const narrowest_canvas = 100.0

var pointed_room: Room? = none

live pointed_turn =
  @pointed_room.map(room => turn_for_room(game.chapter.palace, game.told, room)) else none

// Whatever a click here does, a button in the columns does too.
pub view Stage() {
  <div
    role="presentation"
    title={@pointed_turn.map(turn => label(game.chapter.palace, game.told, turn.move))}
    class.inviting={@pointed_turn is not none}
    on.pointermove={@pointed_room = if event.touch { none } else { room_under(event) }}
    on.pointerleave={@pointed_room = none}
    on.click={if event.click_count <= 1 { press(event) }}
  >
    <canvas
      id="palace"
      role="img"
      aria-label={description()}
      on.mount={await animate(element)}
    ></canvas>
  </div>
}

fn room_under(event: PointerEvent) -> Room? {
  palace = game.chapter.palace
  Plan(palace, event.width, event.height).room_at(palace, Point { x: event.x, y: event.y })
}

// On a narrow screen the columns don't all fit, so this also brings up the self that it's about.
fn press(event: PointerEvent) {
  room = room_under(event) else return
  turn = turn_for_room(game.chapter.palace, game.told, room)
  who = turn?.who else (game.told.night.selves.find_where(guest => guest.room == room) else return)
  columns.slide_to(game.told.columns[who].voice)
  if turn is some(chosen) { game.play(chosen) }
}

fn description() -> Text {
  if game.told.night.has_left { return "The palace at dawn. You have left." }
  rooms = Set.of(game.told.night.selves.map(guest => "the {guest.room.title}"))
  "The palace, with you in {rooms.keys().join(" and ")}."
}

fn animate(canvas: HTMLCanvasElement) {
  pen = canvas.get_context("2d") else return
  var cast = Cast(game.told)
  var last_frame = await Window.next_frame()
  loop {
    now = await Window.next_frame()

    // For someone who wants less motion, everything arrives at once and the flames stand still.
    is_still = Window.matches_media("(prefers-reduced-motion: reduce)")
    (elapsed, seconds) = if is_still {
      (10.0, 0.0)
    } else {
      ((now - last_frame) / 1000.0, now / 1000.0)
    }

    last_frame = now

    (width, height) = fit(canvas, pen)
    if width < narrowest_canvas { continue }
    palace = game.chapter.palace
    plan = Plan(palace, width, height)
    cast.advance(palace, game.told, elapsed)
    paint(pen, plan, palace, game.told, cast, seconds)
    if game.refused is some(turn) { paint_refusal(pen, plan, palace, game.told, turn) }
    if (@pointed_room, @pointed_turn) is (some(room), some(turn)) {
      paint_invitation(pen, plan, palace, room, game.told.columns[turn.who].voice)
    }
  }
}
