// Draws a night's braid. The canvas is as wide as the whole candle is long.
import browser
import ../story/braid { Knot, Stretch }
import ./brush { Pen, disc, fill, glow, placed, stroke }
import ./figures { sparkle }
import ./plan { Point }

const margin = 12.0

pub fn paint_braid(pen: Pen, width: F64, height: F64, stretches: [Stretch], wax: Int) {
  size = Point { x: width, y: height }
  pen.clear_rect(0, 0, width, height)
  for burned in 0..=wax {
    x = position(Knot { wax_burned: burned, lane: 0.0 }, size, wax).x
    stroke(
      pen,
      "M{x} 6V{height - 6.0}",
      if burned % 5 == 0 { "#ffffff1c" } else { "#ffffff0a" },
      1.0,
    )
  }

  for stretch in stretches {
    (from, to) = (position(stretch.from, size, wax), position(stretch.to, size, wax))
    middle = (from.x + to.x) / 2.0
    curve = "M{from.x} {from.y}C{middle} {from.y} {middle} {to.y} {to.x} {to.y}"
    stroke(pen, curve, stretch.voice.color, 2.2)
  }

  for stretch in stretches { paint_bead(pen, stretch, position(stretch.to, size, wax)) }
}

fn position(knot: Knot, size: Point, wax: Int) -> Point {
  Point {
    x: margin + (size.x - margin * 2.0) * F64(knot.wax_burned) / F64(wax),
    y: size.y / 2.0 + knot.lane * size.y * 0.26,
  }
}

fn paint_bead(pen: Pen, stretch: Stretch, at: Point) {
  match stretch.bead {
    :nothing => {}
    :action => disc(pen, at.x, at.y, 3.6, stretch.voice.color)
    :memory => {
      glow(pen, at.x, at.y, 18.0, "#9cc4ff", 0.7)
      placed(pen, at, 1.5, () => fill(pen, sparkle, "#e4f1ff"))
    }
  }
}
