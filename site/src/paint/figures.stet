// The selves, the threads that tie them to the candle, and the memories that they're looking for.
import browser
import math { tau }
import ./belongings { paint_belonging }
import ./brush { Pen, disc, faded, fill, glow, placed, stroke }
import ./cast { Figure, Ripple }
import ./plan { Plan, Point }

const cloak =
  "M-11 0C-9-12-8-24-6-31Q-5-35-2-36h4Q5-35 6-31l7 3l3-3l2 2l-4 5l-7-1C8-18 9-9 11 0q-11 2-22 0z"

pub const sparkle = "M0-7Q1-1 7 0Q1 1 0 7Q-1 1-7 0Q-1-1 0-7z"

// Figures are drawn larger than the furniture in a small room, so that they can still be seen.
fn figure_scale(plan: Plan) -> F64 { min(plan.room_height() / 88.0, plan.room_width() / 130.0) }

fn feet(plan: Plan, spot: Point) -> Point {
  point = plan.pixels(spot)
  Point { ..point, y: point.y - 3.0 * plan.unit() }
}

pub fn paint_figure(pen: Pen, plan: Plan, figure: Figure, is_lit: Bool, seconds: F64) {
  placed(pen, feet(plan, figure.spot), figure_scale(plan), () => {
    if figure.faces_left { pen.scale(-1, 1) }
    pen.global_alpha = figure.presence * (if is_lit { 1.0 } else { 0.45 })
    if is_lit {
      glow(pen, 14.0, -38.0, 62.0, "#ffae52", 0.34 + (seconds * 9.0).sin() * 0.02)
    }

    paint_body(pen, figure.voice.color)
    for tie in figure.ties { paint_belonging(pen, tie) }
    stroke(pen, "M17-31v-6", "#fff5d9", 2.0)
    if is_lit { fill(pen, "M17-39q-3.4-2 0-7.5q3.4 5.5 0 7.5z", "#fffbe6") }
    paint_halo(pen, figure.memories, seconds)
  })
}

// Once Ilse is whole, she keeps beside the guest.
pub fn paint_ilse(pen: Pen, plan: Plan, beside: Figure) {
  placed(
    pen,
    feet(plan, Point { ..beside.spot, x: beside.spot.x - 0.13 }),
    figure_scale(plan),
    () => {
      pen.global_alpha = beside.presence
      paint_body(pen, "#e8505b")
    },
  )
}

fn paint_body(pen: Pen, color: Str) {
  stroke(pen, cloak, "#1a1020", 2.2)
  disc(pen, 0.0, -41.0, 6.1, "#1a1020")
  fill(pen, cloak, color)
  disc(pen, 0.0, -41.0, 5.0, color)
}

// A mote circles a self's head for each memory that it has.
fn paint_halo(pen: Pen, memories: Int, seconds: F64) {
  for mote in 0..memories {
    angle = seconds * 1.1 + tau * F64(mote) / F64(memories)
    at = Point { x: angle.cos() * 11.0, y: -53.0 + angle.sin() * 3.0 }
    placed(pen, at, 0.5, () => fill(pen, sparkle, "#e4f1ff"))
  }
}

pub fn paint_thread(pen: Pen, plan: Plan, flame: Point, figure: Figure, seconds: F64) {
  foot = feet(plan, figure.spot)
  reach = if figure.faces_left { -17.0 } else { 17.0 }
  hand = Point { x: foot.x + reach * figure_scale(plan), y: foot.y - 42.0 * figure_scale(plan) }
  bend = min(flame.y, hand.y) - plan.height * 0.12
  pen.save()
  pen.set_line_dash([0.5, 7.0])
  pen.line_dash_offset = -seconds * 14.0
  thread = "M{flame.x} {flame.y}Q{(flame.x + hand.x) / 2.0} {bend} {hand.x} {hand.y}"
  stroke(pen, thread, faded(figure.voice.color, 0.6 * figure.presence), 1.5)
  pen.restore()
}

pub fn paint_ripple(pen: Pen, plan: Plan, ripple: Ripple) {
  placed(pen, feet(plan, ripple.spot), figure_scale(plan), () => {
    (radius, opacity) = (10.0 + ripple.age.sqrt() * 62.0, 1.0 - ripple.age)
    glow(pen, 0.0, -28.0, radius * 1.3, ripple.voice.color, opacity * 0.6)
    pen.global_alpha = opacity
    for shard in 0..14 {
      angle = tau * F64(shard) / 14.0 + ripple.age * 0.6
      at = Point { x: angle.cos() * radius, y: -28.0 + angle.sin() * radius }
      placed(pen, at, 0.3 + F64(shard % 2) * 0.3, () => fill(pen, sparkle, "#e4f1ff"))
    }
  })
}

// The glass cracks between two selves who can't agree.
pub fn paint_crack(pen: Pen, plan: Plan, spot: Point) {
  placed(pen, feet(plan, spot), figure_scale(plan), () => {
    glow(pen, 0.0, -36.0, 50.0, "#ff3b2e", 0.6)
    stroke(
      pen,
      "M1-78l-5 16l7 9l-7 15l6 10l-5 14l3 12M3-53l9-8M-4-38l-7-9M2-28l7 7",
      "#ffe1d8",
      1.6,
    )
  })
}

// This marks a room that has a memory which nobody has found yet.
pub fn paint_glimmer(pen: Pen, plan: Plan, spot: Point, seconds: F64) {
  size = max(plan.unit(), 0.6) * (1.0 + (seconds * 2.0 + spot.x * 3.0).sin() * 0.15)
  placed(pen, plan.pixels(spot), size, () => {
    glow(pen, 0.0, 0.0, 20.0, "#9cc4ff", 0.6)
    fill(pen, sparkle, "#e4f1ff")
  })
}
