// Where the palace and the candle go on a canvas of any size. Lengths are in CSS pixels.
import ../rules/palace { Palace, Place }
import ../rules/rooms { Room }

pub data Point { x: F64, y: F64 }

pub data Frame { x: F64, y: F64, width: F64, height: F64 }

pub fn Frame.right(self) -> F64 { @x + @width }
pub fn Frame.bottom(self) -> F64 { @y + @height }
pub fn Frame.middle(self) -> F64 { @x + @width / 2.0 }

pub fn Frame.holds(self, point: Point) -> Bool {
  @x <= point.x < @right() and @y <= point.y < @bottom()
}

// How far across its room a staircase stands, from 0 to 1.
pub const stair_position = 0.89

pub data Plan {
  width: F64,
  height: F64,
  columns: Int,
  floors: Int,
  building: Frame,
  // This is what the candle fills before it's lit.
  candle: Frame,
}

pub fn Plan.new(palace: Palace, width: F64, height: F64) -> Plan {
  columns = 1 + (palace.places.map(place => place.column).max() else 0)
  floors = 1 + (palace.places.map(place => place.floor).max() else 0)
  candle_space = (width * 0.12).clamp(40.0, 150.0)
  margin = width * 0.02

  // Rooms are as large as will fit, but neither very tall nor very long.
  widest = (width - candle_space - margin) / F64(columns)
  room_height = min(height * (if floors > 2 { 0.84 } else { 0.74 }) / F64(floors), widest * 0.85)
  building_width = min(widest, room_height * 2.2) * F64(columns)
  building_height = room_height * F64(floors)
  left = max((width - building_width) / 2.0, candle_space)
  candle_width = candle_space * 0.28
  Plan {
    width,
    height,
    columns,
    floors,
    building: Frame {
      x: left,
      y: height * 0.97 - building_height,
      width: building_width,
      height: building_height,
    },
    candle: Frame {
      x: max(left / 2.0, left - 170.0) - candle_width / 2.0,
      y: height * 0.24,
      width: candle_width,
      height: height * 0.73 - candle_width * 0.75,
    },
  }
}

pub fn Plan.room_width(self) -> F64 { @building.width / F64(@columns) }
pub fn Plan.room_height(self) -> F64 { @building.height / F64(@floors) }

// Converts a spot that's measured in rooms, from the building's top left corner.
pub fn Plan.pixels(self, spot: Point) -> Point {
  Point { x: @building.x + spot.x * @room_width(), y: @building.y + spot.y * @room_height() }
}

pub fn Plan.cell(self, column: Int, floor: Int) -> Frame {
  corner = @pixels(Point { x: F64(column), y: F64(floor) })
  Frame { x: corner.x, y: corner.y, width: @room_width(), height: @room_height() }
}

pub fn Plan.frame(self, place: Place) -> Frame { @cell(place.column, place.floor) }

// Things in a room are drawn as if it were 200 by 100. This is the size of one of those units.
pub fn Plan.unit(self) -> F64 { min(@room_width() / 200.0, @room_height() / 100.0) }

pub fn Plan.room_at(self, palace: Palace, point: Point) -> Room? {
  place = try palace.places.first_where(place => @frame(place).holds(point))
  place.room
}
