// The whole picture, from back to front.
import browser
import ../rules/night { Turn }
import ../rules/palace { Palace }
import ../rules/rooms { Room }
import ../story/chronicle { Chronicle }
import ../story/voices { Voice }
import ./brush { Pen }
import ./building { paint_building }
import ./candle { flame_point, paint_candle }
import ./cast { Cast, elbow_room, standing_spot }
import ./figures {
  paint_crack, paint_figure, paint_glimmer, paint_ilse, paint_ripple, paint_thread,
}
import ./outside { paint_outside }
import ./plan { Plan, Point }

pub fn paint(pen: Pen, plan: Plan, palace: Palace, told: Chronicle, cast: Cast, seconds: F64) {
  is_ilse_whole = told.night.is_known(:whole)
  paint_outside(pen, plan, cast.dawn, seconds)
  paint_building(pen, plan, palace, cast, not is_ilse_whole, seconds)
  for spot in unfound_spots(palace, told) { paint_glimmer(pen, plan, spot, seconds) }

  // The story ends with Ilse blowing out the candle.
  is_lit = told.night.wax > 0 and not (is_ilse_whole and told.night.has_left)
  flame = flame_point(plan, cast.wax, palace.wax)
  for figure in cast.figures {
    if is_lit { paint_thread(pen, plan, flame, figure, seconds) }
    if is_ilse_whole and figure.voice == :amber { paint_ilse(pen, plan, figure) }
    paint_figure(pen, plan, figure, is_lit, seconds)
  }

  for ripple in cast.ripples { paint_ripple(pen, plan, ripple) }
  paint_candle(pen, plan, cast.wax, palace.wax, is_lit, seconds)
}

pub fn paint_refusal(pen: Pen, plan: Plan, palace: Palace, told: Chronicle, refused: Turn) {
  :rejoin(other) = refused.move else return
  (one, two) = (standing_spot(palace, told, refused.who), standing_spot(palace, told, other))

  // A third self may be standing between them, so the crack goes beside the one who asked.
  beside = if two.x > one.x { elbow_room / 2.0 } else { -elbow_room / 2.0 }
  paint_crack(pen, plan, Point { ..one, x: one.x + beside })
}

// Outlines the room under the pointer, in the color of the self who would act.
pub fn paint_invitation(pen: Pen, plan: Plan, palace: Palace, room: Room, voice: Voice) {
  frame = plan.frame(palace.place(room) else return)
  pen.stroke_style = voice.color
  pen.line_width = 2
  pen.stroke_rect(frame.x, frame.y, frame.width, frame.height)
}

// A room's unfound memories hang one below another, toward its top right.
fn unfound_spots(palace: Palace, told: Chronicle) -> List<Point> {
  var spots = List<Point>()
  for place in palace.places {
    unfound = palace.deeds.count(deed => {
      deed.room == place.room and deed.teaches is some(memory) and not told.night.is_known(memory)
    })

    for i in 0..unfound {
      spots.push(Point { x: F64(place.column) + 0.7, y: F64(place.floor) + 0.32 + F64(i) * 0.2 })
    }
  }

  spots
}
