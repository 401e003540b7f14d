// The inside of one room, as it would look if it were fully lit.
import browser
import ../rules/palace { Place, gate_room }
import ./brush { Pen, block, fill, glow, placed, stroke }
import ./decor { decor }
import ./plan { Frame, Plan, Point }

const shadow = "#1a1020"
const gold = "#e0b062"
const arch = "M-17-22v-38a17 17 0 0 1 34 0v38z"

pub fn paint_interior(pen: Pen, plan: Plan, place: Place, has_residents: Bool) {
  frame = plan.frame(place)
  look = decor(place.room)
  paint_wall(pen, frame, look.wall)
  on_floor(pen, plan, frame, () => {
    if place.room == gate_room {
      paint_gate(pen)
    } else if place.mirror is none {
      paint_window(pen, "#27356b")
    }

    fill(pen, look.furniture, shadow)
    stroke(pen, look.gilt, gold, 0.9)
    if has_residents and look.resident is some(costume) { paint_resident(pen, costume) }
  })
}

pub fn on_floor(pen: Pen, plan: Plan, frame: Frame, draw: fn()) {
  placed(pen, Point { x: frame.middle(), y: frame.bottom() - 2.0 }, plan.unit(), draw)
}

fn paint_wall(pen: Pen, frame: Frame, color: Str) {
  block(pen, frame, color)
  stripe = frame.width / 28.0
  for i in 0..14 {
    block(
      pen,
      Frame { ..frame, x: frame.x + stripe * (F64(i) * 2.0 + 0.5), width: stripe },
      "#ffffff0a",
    )
  }

  wainscot = Frame { ..frame, y: frame.y + frame.height * 0.78, height: frame.height * 0.22 }
  block(pen, wainscot, "#00000030")
  block(pen, Frame { ..wainscot, height: 1.0 }, "#e0b06255")
}

fn paint_resident(pen: Pen, costume: Str) {
  placed(pen, Point { x: 52.0, y: 0.0 }, 1.1, () => {
    fill(pen, "M-10 0q1-18 6-26l-2-9q0-3 4-4a5.2 5.2 0 1 1 4 0q4 1 4 4l-2 9q5 8 6 26z", shadow)
    fill(pen, costume, shadow)
    stroke(pen, "M-4.5-44.5h6", gold, 1.6)
  })
}

pub fn paint_window(pen: Pen, glass: Str) {
  fill(pen, arch, glass)
  stroke(pen, "{arch}M0-77v55M-17-58h34M-17-40h34", shadow, 1.8)
}

fn paint_gate(pen: Pen) {
  opening = "M-24 0v-54a24 24 0 0 1 48 0V0z"
  fill(pen, opening, "#141a3c")
  stroke(
    pen,
    opening + "M-16 0v-71M-8 0v-76M0 0v-78M8 0v-76M16 0v-71M-24-54h48M-24-14h48",
    gold,
    1.2,
  )
}

// A mirror gives its own light, so it's painted after the dark.
pub fn paint_mirror(pen: Pen, seconds: F64) {
  glass = "M-21-4v-52c0-14 14-16 21-25c7 9 21 11 21 25v52z"
  glow(pen, 0.0, -42.0, 56.0, "#8fb8ff", 0.25)
  sheen = pen.create_linear_gradient(-30, -90, 30, 0)
  gleam = 0.5 + 0.25 * (seconds * 0.7).sin()
  sheen.add_color_stop(0, "#35487e")
  sheen.add_color_stop(gleam - 0.12, "#4a63a0")
  sheen.add_color_stop(gleam, "#93b3e0")
  sheen.add_color_stop(gleam + 0.12, "#3d5290")
  sheen.add_color_stop(1, "#222c58")
  pen.fill_style = sheen
  pen.fill(Path2D(glass))
  stroke(pen, "M0-80V-4", "#dcecff77", 0.7)
  stroke(pen, glass + "M-26-1h52M0-81v-5", gold, 2.4)
}
