// The one candle. It has a ring for each unit of wax that's left.
import browser
import ./brush { Pen, block, disc, faded, fill, glow, placed, stroke }
import ./plan { Frame, Plan, Point }

const flame_shape = "M0 0C-9-1-9-14-4-23C-2-27 0-31 0-38C3-28 9-20 8-10C8-4 5 0 0 0z"

// What's left of the candle, which stands on the same spot as it shrinks.
fn stub(plan: Plan, wax: F64, full: Int) -> Frame {
  height = plan.candle.height * wax / F64(max(full, 1))
  Frame { ..plan.candle, y: plan.candle.bottom() - height, height }
}

pub fn flame_point(plan: Plan, wax: F64, full: Int) -> Point {
  Point { x: plan.candle.middle(), y: stub(plan, wax, full).y - plan.candle.width * 0.5 }
}

pub fn paint_candle(pen: Pen, plan: Plan, wax: F64, full: Int, is_lit: Bool, seconds: F64) {
  left = stub(plan, wax, full)
  scale = left.width / 40.0
  block(pen, plan.candle, "#ffffff08")
  paint_wax(pen, left)
  for ring in 1..wax.round().to_int_clamped(0, full) {
    y = stub(plan, F64(ring), full).y
    reach = if ring % 5 == 0 { 1.0 } else { 0.3 }
    block(pen, Frame { ..left, y, width: left.width * reach, height: 1.0 }, "#7a4a2a66")
  }

  placed(pen, Point { x: left.middle(), y: left.bottom() }, scale, () => paint_holder(pen))
  placed(pen, Point { x: left.middle(), y: left.y }, scale, () => {
    stroke(pen, "M0 0q-1-5 1-9", "#3a2418", 2.0)
    if is_lit { paint_flame(pen, seconds) } else { paint_smoke(pen, seconds) }
  })
}

fn paint_wax(pen: Pen, left: Frame) {
  shading = pen.create_linear_gradient(0, left.y, 0, left.y + left.width * 4.0)
  shading.add_color_stop(0, "#ffedc2")
  shading.add_color_stop(1, "#d3b388")
  pen.fill_style = shading
  pen.fill_rect(left.x, left.y, left.width, left.height)
  block(
    pen,
    Frame { ..left, x: left.right() - left.width * 0.22, width: left.width * 0.22 },
    "#5a2f1a22",
  )

  // The drips shorten so that they never hang below the holder.
  placed(pen, Point { x: left.middle(), y: left.y }, left.width / 40.0, () => {
    pen.scale(1, min(left.height / left.width, 1.0))
    drips = "M-21 0q21-4 42 0v20q-2 6-5 0V9q-3-4-5 0v23q-3 7-6 0V8q-5-5-9 0v5q-3 5-6 0q-4-8-11-5z"
    fill(pen, drips, "#fff5d9")
  })
}

fn paint_holder(pen: Pen) {
  fill(
    pen,
    "M-27 0h54q-2 10-20 13v8q34 0 44-7q-4 19-51 19t-51-19q10 7 44 7v-8q-18-3-20-13z",
    "#a87934",
  )
  stroke(pen, "M-27 1h54M-47 18q10 9 47 9t47-9", "#e8bd6b", 1.6)
}

fn paint_flame(pen: Pen, seconds: F64) {
  flicker = (seconds * 9.0).sin() * 0.04 + (seconds * 14.3).sin() * 0.03
  glow(pen, 0.0, -22.0, 150.0, "#ff9d3c", 0.42 + flicker)
  pen.translate(0, -5)
  pen.rotate((seconds * 2.3).sin() * 0.06)
  pen.scale(1.15, 1.2 + flicker)
  fill(pen, flame_shape, "#ffb347")
  pen.scale(0.62, 0.66)
  fill(pen, flame_shape, "#fff8dc")
}

fn paint_smoke(pen: Pen, seconds: F64) {
  for puff in 0..40 {
    rise = F64(puff) / 40.0
    drift = (rise * 9.0 - seconds * 1.6).sin() * rise * 16.0
    disc(pen, drift, -10.0 - rise * 130.0, 1.2 + rise * 6.0, faded("#b8b4d0", (1.0 - rise) * 0.22))
  }
}
