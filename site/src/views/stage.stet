// The canvas, and the loop that paints it.
import browser
import ../game
import ../paint/brush { fit }
import ../paint/picture { paint }
import ../paint/plan { Plan }

pub view Stage() {
  <canvas id="palace" role="img" aria-label="The palace" on.mount={await animate(element)}></canvas>
}

fn animate(canvas: HTMLCanvasElement) {
  pen = canvas.get_context("2d") else return
  loop {
    now = await Window.next_frame()
    (width, height) = fit(canvas, pen)
    palace = game.chapter.palace
    paint(pen, Plan(palace, width, height), palace, game.told, now / 1000.0)
  }
}
