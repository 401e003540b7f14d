// The night sky, the gardens and the palace's roof.
import browser
import ./brush { Pen, block, disc, faded, fill, glow, placed, scatter, stroke }
import ./plan { Frame, Plan, Point }

pub const stone = "#1b1730"
const trim = "#4a4170"

pub fn paint_outside(pen: Pen, plan: Plan, dawn: F64, seconds: F64) {
  paint_sky(pen, plan, seconds)
  paint_dawn(pen, plan, dawn)
  paint_moon(pen, plan)
  paint_garden(pen, plan)
  paint_roof(pen, plan)
}

fn paint_sky(pen: Pen, plan: Plan, seconds: F64) {
  sky = pen.create_linear_gradient(0, 0, 0, plan.height)
  sky.add_color_stop(0, "#0b0914")
  sky.add_color_stop(0.45, "#171a3a")
  sky.add_color_stop(1, "#35295a")
  pen.fill_style = sky
  pen.fill_rect(0, 0, plan.width, plan.height)

  for star in 0..(plan.width / 10.0).to_int_clamped(0, 200) {
    twinkle = 0.45 + 0.3 * (seconds * (0.5 + scatter(star + 900)) + F64(star)).sin()
    (x, y) = (scatter(star) * plan.width, scatter(star + 300) * plan.height * 0.7)
    disc(pen, x, y, 0.4 + scatter(star + 600) * 0.8, faded("#dfe6ff", twinkle))
  }
}

fn paint_dawn(pen: Pen, plan: Plan, dawn: F64) {
  sky = pen.create_linear_gradient(0, 0, 0, plan.height)
  sky.add_color_stop(0, faded("#0b0914", dawn))
  sky.add_color_stop(0.2, faded("#3b3a78", dawn))
  sky.add_color_stop(0.6, faded("#b8648a", dawn))
  sky.add_color_stop(1, faded("#ffc58a", dawn))
  pen.fill_style = sky
  pen.fill_rect(0, 0, plan.width, plan.height)
}

fn paint_moon(pen: Pen, plan: Plan) {
  walls = plan.building
  beside = plan.width - walls.right()

  // With no sky beside the palace, the moon sits between its last two domes.
  (x, y, radius) = if beside > 120.0 {
    (walls.right() + min(beside / 2.0, 160.0), plan.height * 0.22, plan.height * 0.065)
  } else {
    (
      walls.right() - plan.room_width(),
      walls.y * 0.42,
      min(walls.y * 0.2, plan.room_width() * 0.15),
    )
  }

  glow(pen, x, y, radius * 4.0, "#8fa2e8", 0.3)
  placed(pen, Point { x, y }, radius / 10.0, () => {
    fill(pen, "M1-10A10 10 0 1 1-8.6 5.2A9 9 0 0 0 1-10z", "#e9ecff")
  })
}

// The garden is the same on both sides, as everything here is.
fn paint_garden(pen: Pen, plan: Plan) {
  ground = plan.building.bottom()
  for tree in 0..16 {
    distance = plan.building.width / 2.0 + 34.0 + F64(tree) * 40.0 + scatter(tree + 40) * 22.0
    size = plan.height * (0.16 + scatter(tree + 70) * 0.2) / 100.0
    for side in [-1.0, 1.0] {
      placed(pen, Point { x: plan.building.middle() + side * distance, y: ground }, size, () => {
        cypress = "M-2 0v-8C-20-16-12-60 0-100C12-60 20-16 2-8V0z"
        fill(pen, cypress, if tree % 2 == 0 { "#120f24" } else { "#1d1838" })
      })
    }
  }

  block(
    pen,
    Frame { x: 0.0, y: ground, width: plan.width, height: plan.height - ground },
    "#0b0914",
  )
}

fn paint_roof(pen: Pen, plan: Plan) {
  walls = plan.building
  rise = min(walls.y * 0.94, plan.room_width() * 0.55)
  eaves = "M{walls.x - 10.0} {walls.y}l{rise * 0.4} {-rise * 0.36}"
    + "H{walls.right() + 10.0 - rise * 0.4}L{walls.right() + 10.0} {walls.y}z"
  fill(pen, eaves, "#221c3e")
  stroke(pen, eaves, trim, 1.0)

  for column in 0..plan.columns {
    is_central = column * 2 + 1 == plan.columns
    origin = Point { x: plan.cell(column, 0).middle(), y: walls.y }
    placed(pen, origin, rise / 100.0, () => paint_dome(pen, is_central))
  }
}

fn paint_dome(pen: Pen, is_central: Bool) {
  dome = if is_central {
    "M-62 0v-22h6C-66-62-14-62-2-84L0-100L2-84C14-62 66-62 56-22h6V0z"
  } else {
    "M-26 0v-28h4C-28-50-6-50-1-62L0-76L1-62C6-50 28-50 22-28h4V0z"
  }

  ribs = if is_central {
    "M-56-22H56M-30-22C-38-56-8-62 0-82C8-62 38-56 30-22M0-82V-22"
  } else {
    "M-22-28H22"
  }

  fill(pen, dome, "#2a2350")
  stroke(pen, dome + ribs, trim, 1.6)
  fill(pen, "M-5-4v-10a5 5 0 0 1 10 0v10z", "#8a7bc0")
}
