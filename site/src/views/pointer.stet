// All that the pointer does on the palace: a room's tip, hand and light, and the click that they
// promise.
import browser
import ../game
import ../paint/plan { Frame, Plan, Point }
import ../rules/rooms { Room }
import ../story/clicks { Click, click_on, tip }
import ./in_view

// A room that's pointed at, and what was true of the screen then. The room is only known to be
// under the pointer while the palace is still in that `frame`.
data Aim { room: Room, is_out_of_sight: Bool, frame: Frame? }

// A finger has none, since it doesn't point before it presses.
var aim: Aim? = none

live promised = @aim.map(meaning_of) else none

// The room to light, in the color of the self who would act.
pub live light = match (@aim, @promised) {
  (some(aim), some(click)) => some((aim.room, game.told.columns[click.who()].voice))
  else => none
}

// Whatever a click here does, the buttons in the columns do too.
pub view PointerArea(children: view()) {
  // Each night has its own stage, which begins with nothing pointed at. This starts before the
  // painting does, so each frame's light is painted after its check.
  task keep_the_tip_true {
    @aim = none
    loop {
      _ = await Window.next_frame()
      check_the_aim()
    }
  }

  <div
    id="pointer-area"
    role="presentation"
    title={@promised.map(click => tip(game.chapter.palace, game.told, click))}
    class.inviting={@promised is some(:near(_) | :far(_))}
    on.pointermove={take_aim(if event.touch { none } else { aim_of(event) })}
    on.pointerleave={take_aim(none)}
    on.click={if event.click_count <= 1 { press(event) }}
  >
    children()
  </div>
}

// The tip and the click both come from this, so they agree.
fn meaning_of(aim: Aim) -> Click? {
  click_on(game.chapter.palace, game.told, aim.room, is_out_of_sight: aim.is_out_of_sight)
}

// On a narrow screen the columns don't all fit, so this also brings up the self that it's about.
fn press(event: PointerEvent) {
  pressed = aim_of(event) else return
  match meaning_of(pressed) {
    some(:near(turn)) => {
      bring_up(turn.who)
      game.play(turn)
    }
    some(:far(walk)) => {
      bring_up(walk.who)
      game.take_walk(walk)
    }
    some(:too_far(_)) | none => {
      bring_up(game.told.night.selves.find_where(guest => guest.room == pressed.room) else return)
    }
  }
}

fn bring_up(who: Int) { in_view.show_column(game.told.columns[who].voice) }

// While the pointer rests, the columns can slide, and the palace can move from under it.
fn check_the_aim() {
  before = @aim else return
  now = aim_at(before.room)
  take_aim(if now.frame == before.frame { now } else { none })
}

// This is called at every frame, and a new aim costs a search for a route.
fn take_aim(aim: Aim?) {
  if aim != @aim { @aim = aim }
}

// A click comes in whole pixels of the window, so a move's fractions are dropped to agree with it.
fn aim_of(event: PointerEvent) -> Aim? {
  palace = game.chapter.palace
  point = Point {
    x: event.x - event.client_x + event.client_x.floor(),
    y: event.y - event.client_y + event.client_y.floor(),
  }

  aim_at(try Plan(palace, event.width, event.height).room_at(palace, point))
}

fn aim_at(room: Room) -> Aim {
  Aim { room, is_out_of_sight: is_out_of_sight(room), frame: frame_on_screen() }
}

fn is_out_of_sight(room: Room) -> Bool {
  var is_occupied = false
  for who, guest in game.told.night.selves {
    if guest.room != room { continue }
    if not in_view.has_slid_off(game.told.columns[who].voice) { return false }
    is_occupied = true
  }

  is_occupied
}

// Where the palace is, measured from the part of the window that a pinch has zoomed in on.
fn frame_on_screen() -> Frame? {
  box = (try document.get_element_by_id("pointer-area")).get_bounding_client_rect()
  seen = try window.visual_viewport
  (x, y) = (box.left - seen.offset_left, box.top - seen.offset_top)
  Frame { x, y, width: box.width, height: box.height }
}
