// The palace's picture and its label. In a window of 1280 by 800, the first night's rooms are 287
// by 130 pixels, starting at (210, 81), and the candle stands at x = 105, from y = 84 down to 310.
import test_tabs { BrowserTab, TestColor, css, wait }
import ../helpers/canvas { amber, color, rose }
import ../helpers/plays { divide_in_four, make_up, meet_with_two_keys, return_the_silver_key }
import ../helpers/readings { headings }
import ../helpers/saves { go_to, saved_turns }
import ../helpers/steps { act, pick_night }
import ../helpers/tabs { open_page }
import ../helpers/turns { best_way, turns_of }
import ../nights/nights { chapters }
import ../paint/cast { standing_spot }
import ../paint/plan { Plan }
import ../rules/night { Move }
import ../story/chronicle { tell }

with test_tabs

fn brightness(tab: BrowserTab, x: F64, y: F64) -> Int {
  seen = color(tab, x, y)
  seen.r + seen.g + seen.b
}

test "each self is drawn in its own room and color" {
  tab = open_page(is_still: true)
  expect color(tab, 640.0, 195.0) == amber
  act(tab, "amber", ["Step both ways", "Go to the Cloakroom"])
  expect color(tab, 353.0, 325.0) == amber and color(tab, 927.0, 195.0) == rose
  expect color(tab, 640.0, 195.0) != amber
  expect tab.name_of(css("#palace")) == "The palace, with you in the Cloakroom and the Library."
}

// The color at a point of a self's figure, which is measured from its feet as if it faced right.
fn color_on(tab: BrowserTab, number: Int, who: Int, x: F64, y: F64) -> TestColor {
  (chapter, box) = (chapters[number], tab.bounding_box(css("#palace")))
  plan = Plan(chapter.palace, box.width, box.height)
  spot = standing_spot(chapter.palace, tell(chapter, saved_turns(tab)), who)
  (feet, scale) = (plan.pixels(spot), plan.room_height() / 88.0)
  across = if spot.x - spot.x.floor() > 0.55 { -x } else { x }
  color(tab, feet.x + across * scale, feet.y - 3.0 * plan.unit() + y * scale)
}

// A neighbor's candle may brighten a face.
fn face_of(tab: BrowserTab, who: Int) -> Text {
  match color_on(tab, 4, who, -2.0, -39.0) {
    TestColor { r: 255, g: 215..=255, b: 0..=100, .. } => "sun"
    TestColor { r: 235..=255, g: 235..=255, b: 245..=255, .. } => "moon"
    TestColor { r: 111..=150, g: 227..=255, b: 184..=200, .. } => "jade"
    other => "{other.r} {other.g} {other.b}"
  }
}

test "each figure wears its own mask, until it's given back" {
  set_time_limit(2m)
  tab = open_page(is_still: true)
  tab.resize(1366, 650)
  pick_night(tab, "Ilse")
  divide_in_four(tab)
  expect List.filled_by(4, who => face_of(tab, who)) == ["sun", "sun", "moon", "moon"]
  act(tab, "jade", ["Give back the sun mask"])
  expect List.filled_by(4, who => face_of(tab, who)) == ["sun", "jade", "moon", "moon"]
  tab.click("Turn back")
  expect face_of(tab, 1) == "sun"
}

// The last of the moves takes the belonging, and the color is that of its middle.
data Worn { number: Int, moves: List<(Int, Move)>, x: F64, y: F64, color: (Int, Int, Int) }

const worn: List<Worn> = [
  Worn {
    number: 0,
    moves: [(0, :step(:left)), (0, :perform(0))],
    x: -9.0,
    y: -14.0,
    color: (217, 154, 30),
  },
  Worn {
    number: 0,
    moves: [(0, :step(:right)), (0, :perform(4))],
    x: -9.0,
    y: -14.0,
    color: (242, 246, 255),
  },
  Worn {
    number: 3,
    moves: [(0, :step(:left)), (0, :perform(0))],
    x: 9.0,
    y: -12.0,
    color: (102, 112, 127),
  },
  Worn {
    number: 2,
    moves: [(0, :step(:left)), (0, :perform(0)), (0, :perform(1))],
    x: 0.0,
    y: -27.0,
    color: (255, 215, 0),
  },
  Worn {
    number: 2,
    moves: [(0, :step(:right)), (0, :walk(:cloakroom)), (0, :perform(4))],
    x: 0.0,
    y: -41.0,
    color: (13, 10, 22),
  },
  Worn {
    number: 3,
    moves: [
      (0, :step(:right)), (0, :walk(:dressing_room)), (0, :step(:left)), (0, :perform(4)),
      (0, :perform(5)),
    ],
    x: -12.0,
    y: -34.0,
    color: (201, 138, 84),
  },
]

test "a figure shows each other belonging while it has it, and not a coin that's been spent" {
  set_time_limit(2m)
  tab = open_page(is_still: true)
  tab.resize(1920, 1200)
  for thing in worn {
    turns = turns_of(thing.moves)
    for has_it in [false, true] {
      go_to(tab, thing.number, if has_it { turns } else { turns[..turns.size - 1] })
      wait(1s)
      seen = color_on(tab, thing.number, 0, thing.x, thing.y)
      expect ((seen.r, seen.g, seen.b) == thing.color) == has_it
    }
  }
}

test "the palace's label names a shared room once, and no room after the guest has left" {
  tab = open_page(is_still: true)
  meet_with_two_keys(tab)
  expect tab.name_of(css("#palace")) == "The palace, with you in the Gate Hall."
  act(tab, "amber", ["Go to the Cloakroom"])
  expect tab.name_of(css("#palace")) == "The palace, with you in the Cloakroom and the Gate Hall."
  act(tab, "amber", ["Give back the brass key", "Go to the Gate Hall", "Rejoin Rose"])
  return_the_silver_key(tab)
  tab.click("Leave the palace")
  expect tab.name_of(css("#palace")) == "The palace at dawn. You have left."
}

// The best way through the last two nights has selves meet while others are elsewhere.
test "all through a night, the label has each column's room once, in their order" {
  set_time_limit(2m)
  number = each(3, 4)
  chapter = chapters[number]
  way = best_way(chapter)
  tab = open_page(is_still: true)
  for taken in 0..way.size {
    go_to(tab, number, way[..taken])
    var rooms = List<Text>()
    for heading in headings(tab) {
      room = heading.cut_text(" the ").1 else panic("a heading names no room")
      if not rooms.has(room) { rooms.push(room) }
    }

    expect tab.name_of(css("#palace")) == "The palace, with you in the {rooms.join(" and the ")}."
  }

  go_to(tab, number, way)
  expect tab.name_of(css("#palace")) == "The palace at dawn. You have left."
}

test "a room is dark until it's entered, and dim once it's left" {
  tab = open_page(is_still: true)
  unseen = brightness(tab, 310.0, 120.0)
  tab.click("Step left")
  lit = brightness(tab, 310.0, 120.0)
  tab.click("Go to the Cloakroom")
  expect unseen + 30 < brightness(tab, 310.0, 120.0) < lit - 30
}

test "the candle is half as tall when half of its wax is gone" {
  tab = open_page(is_still: true)
  expect brightness(tab, 88.0, 90.0) > 600
  meet_with_two_keys(tab)
  expect brightness(tab, 88.0, 191.0) < 400 and brightness(tab, 88.0, 201.0) > 600
}

test "a memory glimmers in its room until it's found" {
  tab = open_page(is_still: true)
  act(tab, "amber", ["Step both ways", "Borrow the brass key", "Wind the music box"])
  expect brightness(tab, 410.0, 123.0) < 550 and brightness(tab, 984.0, 123.0) > 700
}

test "the glass cracks between two selves who are refused, until they move" {
  tab = open_page(is_still: true)
  meet_with_two_keys(tab)
  before = color(tab, 634.0, 306.0).r  // This is between two bars of the gate.
  act(tab, "amber", ["Rejoin Rose"])
  expect color(tab, 634.0, 306.0).r > before + 50
  make_up(tab)
  expect color(tab, 640.0, 325.0) == amber
}

test "dawn comes when the guest leaves, and goes if that's taken back" {
  tab = open_page(is_still: true)
  meet_with_two_keys(tab)
  make_up(tab)
  night_sky = color(tab, 1250.0, 200.0)
  tab.click("Leave the palace")
  expect color(tab, 1250.0, 200.0).r > night_sky.r + 100
  tab.click("Turn back")
  expect color(tab, 1250.0, 200.0) == night_sky
}
