// Pointing at the palace, and reading back its tips and its picture.
import test_tabs { BrowserTab, TestColor, css, wait }
import ../nights/nights { chapters }
import ../paint/plan { Frame, Plan, Point }
import ../rules/palace { Palace }
import ../rules/rooms { Room }

pub const amber = TestColor { r: 255, g: 194, b: 102, a: 255 }
pub const rose = TestColor { r: 255, g: 148, b: 184, a: 255 }

pub const first_palace = chapters[0].palace

// Where a room is, in the canvas's pixels.
fn frame_of(tab: BrowserTab, palace: Palace, room: Room) -> Frame {
  box = tab.bounding_box(css("#palace"))
  place = palace.place(room) else panic("{room.name} has no place")
  Plan(palace, box.width, box.height).frame(place)
}

fn middle_of(tab: BrowserTab, palace: Palace, room: Room) -> Point {
  frame = frame_of(tab, palace, room)
  Point { x: frame.middle(), y: frame.y + frame.height / 2.0 }
}

pub fn point_at_room(tab: BrowserTab, palace: Palace, room: Room) {
  spot = middle_of(tab, palace, room)
  tab.point_at(css("#palace"), spot.x, spot.y)
}

// This and a tap wait first, so that neither is taken for half of a double click.
pub fn click_at(tab: BrowserTab, x: F64, y: F64) {
  wait(1s)
  tab.point_at(css("#palace"), x, y)
  tab.pointer_down()
  tab.pointer_up()
}

pub fn click_room(tab: BrowserTab, palace: Palace, room: Room) {
  spot = middle_of(tab, palace, room)
  click_at(tab, spot.x, spot.y)
}

pub fn tap_room(tab: BrowserTab, palace: Palace, room: Room) {
  wait(1s)
  spot = middle_of(tab, palace, room)
  tab.finger_down(css("#palace"), spot.x, spot.y)
  tab.finger_up()
}

pub fn tip(tab: BrowserTab) -> Text? { tab.attribute(css("div:has(> #palace)"), "title") }

pub fn has_hand(tab: BrowserTab) -> Bool { tab.count(css(".inviting")) > 0 }

pub fn color(tab: BrowserTab, x: F64, y: F64) -> TestColor {
  wait(600ms)
  tab.color_at(css("#palace"), x, y)
}

// A room that's lit has an outline in some self's color.
pub fn outline_of(tab: BrowserTab, palace: Palace, room: Room) -> TestColor {
  frame = frame_of(tab, palace, room)
  color(tab, frame.x + frame.width / 4.0, frame.bottom())
}
