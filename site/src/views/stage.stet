// The canvas, and the loop that paints it.
import browser
import ../game
import ../paint/brush { fit }
import ../paint/cast { Cast }
import ../paint/picture { paint, paint_refusal }
import ../paint/plan { Plan }

pub view Stage() {
  <canvas
    id="palace"
    role="img"
    aria-label={description()}
    on.mount={await animate(element)}
  ></canvas>
}

fn description() -> Text {
  rooms = game.told.night.selves.map(guest => "the {guest.room.title}").join(" and ")
  "The palace, with you in {rooms}."
}

fn animate(canvas: HTMLCanvasElement) {
  pen = canvas.get_context("2d") else return
  var cast = Cast(game.told)
  var last_frame = await Window.next_frame()
  loop {
    now = await Window.next_frame()

    // For someone who wants less motion, everything arrives at once and the flames stand still.
    is_still = Window.matches_media("(prefers-reduced-motion: reduce)")
    (elapsed, seconds) = if is_still {
      (10.0, 0.0)
    } else {
      ((now - last_frame) / 1000.0, now / 1000.0)
    }

    last_frame = now

    (width, height) = fit(canvas, pen)
    palace = game.chapter.palace
    plan = Plan(palace, width, height)
    cast.advance(palace, game.told, elapsed)
    paint(pen, plan, palace, game.told, cast, seconds)
    if game.refused is some(turn) { paint_refusal(pen, plan, palace, game.told, turn) }
  }
}
