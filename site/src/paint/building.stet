// The palace with its front wall taken off, and the ways between its rooms.
import browser
import ../rules/palace { Door, Palace }
import ./brush { Pen, block, disc, faded, fill, placed, serif, stroke }
import ./cast { Cast }
import ./interior { on_floor, paint_interior, paint_mirror, paint_window }
import ./outside { stone }
import ./plan { Frame, Plan, Point, stair_position }

const dark = "#0a0818"
const glass = "#b5d5f5"

pub fn paint_building(
  pen: Pen,
  plan: Plan,
  palace: Palace,
  cast: Cast,
  has_residents: Bool,
  seconds: F64,
) {
  paint_facade(pen, plan)
  for place in palace.places {
    paint_interior(pen, plan, place, has_residents)
    paint_darkness(pen, plan.frame(place), cast.light_in(place.room))
  }

  paint_walls(pen, plan)
  for door in palace.doors { paint_door(pen, plan, palace, door) }
  for place in palace.places {
    if place.mirror is not none {
      on_floor(pen, plan, plan.frame(place), () => paint_mirror(pen, seconds))
      paint_mirror_ways(pen, plan, plan.frame(place))
    }

    paint_name(pen, plan.frame(place), place.room.title, cast.light_in(place.room))
  }
}

// This shows wherever the night has no room.
fn paint_facade(pen: Pen, plan: Plan) {
  block(pen, plan.building, stone)
  for floor in 0..plan.floors {
    for column in 0..plan.columns {
      on_floor(pen, plan, plan.cell(column, floor), () => {
        for x in [-56.0, 0.0, 56.0] {
          placed(pen, Point { x, y: -8.0 }, 0.8, () => paint_window(pen, "#282650"))
        }
      })
    }
  }
}

// `light` is from 0 to 1, and the corners of a room are always darker than its middle.
fn paint_darkness(pen: Pen, frame: Frame, light: F64) {
  (x, y) = (frame.middle(), frame.y + frame.height * 0.62)
  gloom = pen.create_radial_gradient(x, y, 0, x, y, frame.width * 0.62)
  gloom.add_color_stop(0, faded(dark, 1.0 - light))
  gloom.add_color_stop(1, faded(dark, 1.0 - light * 0.6))
  pen.fill_style = gloom
  pen.fill_rect(frame.x, frame.y, frame.width, frame.height)
}

fn paint_walls(pen: Pen, plan: Plan) {
  walls = plan.building
  var lines = ""
  for floor in 0..=plan.floors {
    lines.add("M{walls.x} {plan.cell(0, floor).y}H{walls.right()}")
  }

  for column in 0..=plan.columns {
    lines.add("M{plan.cell(column, 0).x} {walls.y}V{walls.bottom()}")
  }

  stroke(pen, lines, "#3a3260", max(6.0 * plan.unit(), 3.0))
}

fn paint_door(pen: Pen, plan: Plan, palace: Palace, door: Door) {
  (some(outer), some(inner)) = (palace.place(door.outer), palace.place(door.inner)) else return
  (one, other) = (plan.frame(outer), plan.frame(inner))
  color = if door.lock == :hidden { "#7fa3c9" } else { "#b8905a" }
  threshold = if outer.floor == inner.floor {
    paint_doorway(pen, plan, Point { x: max(one.x, other.x), y: one.bottom() }, color)
  } else {
    paint_stairs(pen, if outer.floor > inner.floor { one } else { other }, color)
  }

  if door.lock is :needs(_) { paint_padlock(pen, threshold, max(plan.unit(), 0.6)) }
}

// These two return the point where a lock would hang.
fn paint_doorway(pen: Pen, plan: Plan, foot: Point, color: Str) -> Point {
  scale = plan.room_height() / 100.0
  placed(pen, foot, scale, () => {
    doorway = "M-6-2v-38a6 6 0 0 1 12 0v38z"
    fill(pen, doorway, "#3d2a24")
    stroke(pen, doorway, color, 1.4)
  })

  Point { ..foot, y: foot.y - 22.0 * scale }
}

// A spiral stair climbs from the lower room's floor through its ceiling.
fn paint_stairs(pen: Pen, lower: Frame, color: Str) -> Point {
  x = lower.x + lower.width * stair_position
  var treads = "M{x} {lower.bottom() - 2.0}V{lower.y - lower.height * 0.16}"
  for step in 1..=13 {
    tip = tread_tip(lower, x, F64(step))
    treads.add("M{x} {tip.y}H{tip.x}")
  }

  stroke(pen, rail(lower, x), faded(color, 0.55), max(lower.height / 110.0, 0.6))
  stroke(pen, treads, color, max(lower.height / 60.0, 1.0))
  Point { x, y: lower.y }
}

fn tread_tip(lower: Frame, post: F64, step: F64) -> Point {
  Point {
    x: post + (step * 0.72).sin() * lower.width * 0.055,
    y: lower.bottom() - step * lower.height / 12.0,
  }
}

fn rail(lower: Frame, post: F64) -> Text {
  tips = List.filled_by(40, i => tread_tip(lower, post, F64(i) / 3.0))
  "M" + tips.map(tip => "{tip.x.to_fixed(1)} {tip.y.to_fixed(1)}").join("L")
}

fn paint_padlock(pen: Pen, at: Point, scale: F64) {
  placed(pen, at, scale, () => {
    disc(pen, 0.0, 0.0, 9.0, dark)
    stroke(pen, "M-2.6-1v-2a2.6 2.6 0 0 1 5.2 0v2", "#ffd98a", 1.3)
    fill(pen, "M-4.5-1h9v6.5h-9z", "#ffd98a")
  })
}

// Chevrons on both walls show that a mirror leads outward only.
fn paint_mirror_ways(pen: Pen, plan: Plan, frame: Frame) {
  y = frame.y + frame.height * 0.55
  for (x, way) in [(frame.x, -1.0), (frame.right(), 1.0)] {
    placed(pen, Point { x, y }, max(plan.unit(), 0.55), () => {
      pen.scale(way, 1)
      stroke(pen, "M-6-6l6 6l-6 6M1-6l6 6l-6 6", glass, 1.6)
    })
  }
}

fn paint_name(pen: Pen, frame: Frame, name: Str, light: F64) {
  size = (frame.width / 14.0).clamp(9.0, 14.0)
  inset = size * 0.45
  pen.font = "italic {size}px {serif}"
  pen.text_align = :left
  pen.fill_style = faded("#f1e7d6", 0.55 + light * 0.45)
  pen.fill_text(name, frame.x + inset + 2.0, frame.y + size + inset, frame.width * 0.8)
}
