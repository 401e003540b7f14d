// The canvas, what a pointer does on it, and the loop that paints it.
import browser
import ../game
import ../paint/brush { fit }
import ../paint/cast { Cast }
import ../paint/picture { paint, paint_invitation, paint_refusal }
import ../paint/plan { Frame, Plan, Point }
import ../rules/rooms { Room }
import ../story/clicks { click_on, tip }
import ./in_view { has_slid_off }

// Any narrower, and the candle would leave no room for a palace.
const narrowest_canvas = 100.0

var pointed_room: Room? = none
var is_pointed_out_of_sight = false

// The pointed room is only known to be under the pointer while the canvas is still here.
var frame_when_pointed: Frame? = none

live pointed_click = @pointed_room.map(room => {
  click_on(game.chapter.palace, game.told, room, is_out_of_sight: @is_pointed_out_of_sight)
}) else none

// Whatever a click here does, the buttons in the columns do too. Each night has its own stage,
// which begins with nothing pointed at.
pub view Stage() {
  <div
    role="presentation"
    title={@pointed_click.map(click => tip(game.chapter.palace, game.told, click))}
    class.inviting={@pointed_click is some(:near(_) | :far(_))}
    on.mount={point_at(none)}
    on.pointermove={follow_pointer(event)}
    on.pointerleave={point_at(none)}
    on.click={if event.click_count <= 1 { press(event) }}
  >
    <canvas
      id="palace"
      role="img"
      aria-label={description()}
      on.mount={await animate(element)}
    ></canvas>
  </div>
}

// A click comes in whole pixels of the window, so a move's fractions are dropped to agree with it.
fn room_under(event: PointerEvent) -> Room? {
  palace = game.chapter.palace
  point = Point {
    x: event.x - event.client_x + event.client_x.floor(),
    y: event.y - event.client_y + event.client_y.floor(),
  }

  Plan(palace, event.width, event.height).room_at(palace, point)
}

fn follow_pointer(event: PointerEvent) {
  @frame_when_pointed = frame_on_screen()
  point_at(if event.touch { none } else { room_under(event) })
}

// Where the canvas is, measured from the part of the window that a pinch has zoomed in on.
fn frame_on_screen() -> Frame? {
  box = (try document.get_element_by_id("palace")).get_bounding_client_rect()
  seen = try window.visual_viewport
  (x, y) = (box.left - seen.offset_left, box.top - seen.offset_top)
  Frame { x, y, width: box.width, height: box.height }
}

fn point_at(room: Room?) {
  @pointed_room = room
  @is_pointed_out_of_sight = room is some(pointed) and is_out_of_sight(pointed)
}

fn is_out_of_sight(room: Room) -> Bool {
  var is_occupied = false
  for who, guest in game.told.night.selves {
    if guest.room != room { continue }
    if not has_slid_off(game.told.columns[who].voice) { return false }
    is_occupied = true
  }

  is_occupied
}

// On a narrow screen the columns don't all fit, so this also brings up the self that it's about.
fn press(event: PointerEvent) {
  room = room_under(event) else return
  match click_on(game.chapter.palace, game.told, room, is_out_of_sight: is_out_of_sight(room)) {
    some(:near(turn)) => {
      bring_up(turn.who)
      game.play(turn)
    }
    some(:far(walk)) => {
      bring_up(walk.who)
      game.take_walk(walk)
    }
    some(:too_far(_)) | none => {
      bring_up(game.told.night.selves.find_where(guest => guest.room == room) else return)
    }
  }
}

fn bring_up(who: Int) { in_view.show_column(game.told.columns[who].voice) }

fn description() -> Text {
  if game.told.night.has_left { return "The palace at dawn. You have left." }
  rooms = Set.of(game.told.night.selves.map(guest => "the {guest.room.title}"))
  "The palace, with you in {rooms.keys().join(" and ")}."
}

fn animate(canvas: HTMLCanvasElement) {
  pen = canvas.get_context("2d") else return
  var cast = Cast(game.told)
  var last_frame = await Window.next_frame()
  loop {
    now = await Window.next_frame()

    // For someone who wants less motion, everything arrives at once and the flames stand still.
    is_still = Window.matches_media("(prefers-reduced-motion: reduce)")
    (elapsed, seconds) = if is_still {
      (10.0, 0.0)
    } else {
      ((now - last_frame) / 1000.0, now / 1000.0)
    }

    last_frame = now

    (width, height) = fit(canvas, pen)
    if width < narrowest_canvas { continue }
    palace = game.chapter.palace
    plan = Plan(palace, width, height)
    cast.advance(palace, game.told, elapsed)
    paint(pen, plan, palace, game.told, cast, seconds)
    if game.refused is some(turn) { paint_refusal(pen, plan, palace, game.told, turn) }

    // While the pointer rests, the columns can slide, and the palace can move from under it.
    point_at(if frame_on_screen() == @frame_when_pointed { @pointed_room } else { none })
    if (@pointed_room, @pointed_click) is (some(room), some(click)) {
      paint_invitation(pen, plan, palace, room, game.told.columns[click.who()].voice)
    }
  }
}
