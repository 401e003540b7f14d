// The whole picture, from back to front.
import browser
import ../rules/palace { Palace, Place }
import ../story/chronicle { Chronicle }
import ./brush { Pen }
import ./building { paint_building }
import ./outside { paint_outside }
import ./plan { Plan }

pub fn paint(pen: Pen, plan: Plan, palace: Palace, told: Chronicle, seconds: F64) {
  paint_outside(pen, plan, seconds)
  paint_building(pen, plan, palace, seconds, place => light_in(told, place))
}

fn light_in(told: Chronicle, place: Place) -> F64 {
  if told.night.selves.any(guest => guest.room == place.room) { return 1.0 }
  if told.columns.any(column => column.has_seen(place.room)) { 0.42 } else { 0.16 }
}
