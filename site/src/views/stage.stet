// The canvas, and the loop that paints it. What the pointer does there is in pointer.stet.
import browser
import ../game
import ../paint/brush { fit }
import ../paint/cast { Cast }
import ../paint/picture { paint, paint_invitation, paint_refusal }
import ../paint/plan { Plan }
import ./pointer { PointerArea }

// Any narrower, and the candle would leave no room for a palace.
const narrowest_canvas = 100.0

pub view Stage() {
  <PointerArea>
    <canvas
      id="palace"
      role="img"
      aria-label={description()}
      on.mount={await keep_painted(element)}
    ></canvas>
  </PointerArea>
}

fn description() -> Text {
  if game.told.night.has_left { return "The palace at dawn. You have left." }
  rooms = Set.of(game.told.night.selves.map(guest => "the {guest.room.title}"))
  "The palace, with you in {rooms.keys().join(" and ")}."
}

fn keep_painted(canvas: HTMLCanvasElement) {
  pen = canvas.get_context("2d") else return
  var cast = Cast(game.told)
  var last_frame = await Window.next_frame()
  loop {
    now = await Window.next_frame()

    // For someone who wants less motion, everything arrives at once and the flames stand still.
    is_still = Window.matches_media("(prefers-reduced-motion: reduce)")
    (elapsed, seconds) = if is_still {
      (10.0, 0.0)
    } else {
      ((now - last_frame) / 1000.0, now / 1000.0)
    }

    last_frame = now

    (width, height) = fit(canvas, pen)
    if width < narrowest_canvas { continue }
    palace = game.chapter.palace
    plan = Plan(palace, width, height)
    cast.advance(palace, game.told, elapsed)
    paint(pen, plan, palace, game.told, cast, seconds)
    if game.refused is some(turn) { paint_refusal(pen, plan, palace, game.told, turn) }
    if pointer.light is some((room, voice)) { paint_invitation(pen, plan, palace, room, voice) }
  }
}
