// What a figure wears and carries. Belongings that one self can have together each have a spot of
// their own. The origin is at the feet of a figure that faces right.
import browser
import math { tau }
import ../rules/ties { Tie }
import ./brush { Pen, disc, fill, placed, stroke }
import ./plan { Point }

const outline = "#1a1020"
const face = Point { x: 0.0, y: -42.0 }

pub fn paint_belonging(pen: Pen, tie: Tie) {
  match tie {
    :sun_mask => placed(pen, face, 1.0, () => paint_sun(pen))
    :moon_mask => placed(pen, face, 1.0, () => paint_moon(pen))
    :veil => placed(pen, face, 1.0, () => paint_veil(pen))
    :brass_key => paint_key(pen, Point { x: -9.0, y: -22.0 }, "#d99a1e")
    :silver_key => paint_key(pen, Point { x: -9.0, y: -22.0 }, "#f2f6ff")
    :iron_key => paint_key(pen, Point { x: 9.0, y: -20.0 }, "#66707f")
    :coin => placed(pen, Point { x: 0.0, y: -27.0 }, 1.0, () => paint_coin(pen))
    :nightingale => placed(pen, Point { x: -13.0, y: -32.0 }, 1.0, () => paint_bird(pen))
    // A coin that's been spent isn't carried, and a promise doesn't show.
    :paid_sibyl | :paid_puppeteer | :paid_ferry => {}
    :lady_dance | :captain_dance | :no_iron | :silence | :stay | :go_home | :her_choice => {}
  }
}

fn outlined(pen: Pen, shape: Str, color: Str) {
  stroke(pen, shape, outline, 1.8)
  fill(pen, shape, color)
}

// The two masks differ in shape as well as in color, and are larger than the head.
fn paint_sun(pen: Pen) {
  corners = List.filled_by(20, corner => {
    (angle, reach) = (tau * F64(corner) / 20.0, if corner % 2 == 0 { 11.0 } else { 6.5 })
    "{(angle.sin() * reach).to_fixed(1)} {(angle.cos() * reach).to_fixed(1)}"
  })

  outlined(pen, "M{corners.join("L")}z", "#ff6a1a")
  disc(pen, 0.0, 0.0, 5.8, "#ffe14a")
  for x in [-2.6, 2.6] { disc(pen, x, -1.8, 1.1, outline) }
}

fn paint_moon(pen: Pen) {
  disc(pen, 0.0, 0.0, 6.4, "#2b3fa0")
  outlined(pen, "M4-11A10 10 0 1 0 9 5.5A8.8 8.8 0 0 1 4-11z", "#f2f6ff")
  stroke(pen, "M-6.4-1.6q1.4 1.4 2.8 0", outline, 0.9)
}

fn paint_veil(pen: Pen) {
  veil = "M0-6.5q7 0 7.5 8l1 8l-4.2-2l-4.3 2.4l-4.3-2.4l-4.2 2l1-8q.5-8 7.5-8z"
  fill(pen, veil, "#0d0a16")
  stroke(pen, veil + "M-3.2-2l-.8 7M3.2-2l.8 7", "#b9b0d0", 0.7)
}

fn paint_key(pen: Pen, bow: Point, color: Str) {
  key = "M0 3a3 3 0 1 1 .1 0v11h3.4M0 10.5h2.6"
  placed(pen, bow, 1.0, () => {
    stroke(pen, key, outline, 4.2)
    stroke(pen, key, color, 2.2)
  })
}

fn paint_coin(pen: Pen) {
  disc(pen, 0.0, 0.0, 4.8, outline)
  disc(pen, 0.0, 0.0, 3.8, "#ffd700")
  stroke(pen, "M0 2.2a2.2 2.2 0 1 1 .1 0", "#a87934", 0.7)
}

fn paint_bird(pen: Pen) {
  outlined(pen, "M5 0q-3 4-8 2l-7 2l4-5q2-3 5-4q0-5 4-4.5l1.5 1.5l3 1l-3 1q2 3 .5 6z", "#c98a54")
  disc(pen, 2.2, -7.0, 0.8, outline)
}
