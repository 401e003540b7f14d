// The top bar's layout, where the tools have names and where they're only icons.
import test_tabs { css, role, wait }
import ../helpers/canvas { click_room, tap_room }
import ../helpers/readings { wax }
import ../helpers/saves { go_to }
import ../helpers/steps { act, pick_night, turn_back_tool }
import ../helpers/tabs { open_page }
import ../helpers/turns { divided }
import ../nights/nights { chapters }
import ../views/tools { commands }

with test_tabs

test "where the tools are only icons, the keyboard can find out which is which" {
  tab = open_page()
  tab.resize(1024, 768)
  tab.click("Step both ways")
  tab.focus(css("#tonight"))
  for command in commands {
    tab.press("tab")
    wait(1s)
    expect tab.count(role(:tooltip), showing: command.label) == 1
  }
}

test "on a phone, Turn back's count shows on its icon, and moves nothing" {
  set_time_limit(2m)
  (tab, tool) = (open_page(is_phone: true), turn_back_tool())
  pick_night(tab, "The Last Dance")
  tab.click("Step both ways")
  before = tab.bounding_boxes(css("#palace, .tools button"))
  tap_room(tab, chapters[1].palace, :hall)
  expect wax(tab) == "22 of 28 wax" and tab.name_of(tool) == "Turn back 4 actions"
  expect tab.texts(css(".tools b")) == ["4"]
  expect tab.bounding_box(css(".tools b")).overlaps(tab.bounding_box(tool))
  expect tab.bounding_boxes(css("#palace, .tools button")) == before
  expect before.size == 5 and before.all(box => 0.0 <= box.x and box.x + box.width <= 390.0)
  act(tab, "amber", ["Go to the Cloakroom"])
  expect tab.name_of(tool) == "Turn back" and tab.count(css(".tools b")) == 0
  tab.tap(tool)
  expect wax(tab) == "22 of 28 wax"
}

// The third night has the longest title, and the tools have their names above 1216 pixels.
test "in any width of window, Turn back's count shows once, and never moves the palace" {
  set_time_limit(2m)
  (tab, tool) = (open_page(is_still: true), turn_back_tool())
  go_to(tab, 2, divided)
  for width in [320, 560, 704, 705, 800, 993, 1216, 1217, 1280] {
    tab.resize(width, 800)
    before = tab.bounding_box(css("#palace"))
    click_room(tab, chapters[2].palace, :jetty)
    expect tab.name_of(tool) == "Turn back 2 actions" and tab.bounding_box(css("#palace")) == before
    expect tab.is_visible(css(".tools b")) == (width <= 1216)
    expect not tab.overflows_horizontally(css("html"))
    tab.press("z")
    expect tab.name_of(tool) == "Turn back" and tab.bounding_box(css("#palace")) == before
  }
}
