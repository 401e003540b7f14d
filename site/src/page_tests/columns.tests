// The columns' layout, on a phone and a laptop.
import test_tabs { css }
import ../helpers/plays { divide_in_four, meet_with_two_keys }
import ../helpers/readings { wax }
import ../helpers/steps { act, pick_night }
import ../helpers/tabs { open_page }

with test_tabs

test "a phone fits the page, and every offer of the most crowded column" {
  tab = open_page()
  tab.resize(360, 700)
  pick_night(tab, "Ilse")
  divide_in_four(tab)
  expect not tab.overflows_horizontally(css("html"))
  column = tab.bounding_box(css("#self-rose"))
  for button in tab.bounding_boxes(css("#self-rose .offer")) {
    expect button.y + button.height <= column.y + column.height
  }
}

test "each column shows its latest line, even after the reader has scrolled back" {
  tab = open_page()
  meet_with_two_keys(tab)
  tab.scroll_by(css("#prose-amber"), 0.0, -2000.0)
  act(tab, "amber", ["Go to the Cloakroom"])
  for voice in ["amber", "rose"] {
    box = tab.bounding_box(css("#prose-{voice}"))
    line = tab.bounding_box(css("#prose-{voice} p:last-child"))
    expect box.y < line.y and line.y + line.height <= box.y + box.height
  }
}

test "in a laptop's window the prose gives way to every offer, and still scrolls" {
  set_time_limit(2m)
  (width, height) = each((1366, 650), (1280, 600), (1440, 720))
  tab = open_page()
  tab.resize(width, height)
  pick_night(tab, "Ilse")
  divide_in_four(tab)
  expect wax(tab) == "32 of 42 wax" and tab.count(css(".offer")) == 14
  row = tab.bounding_box(css(".selves"))
  expect tab.bounding_box(css("#palace")).y >= 0.0 and row.y + row.height <= F64(height)
  for button in tab.bounding_boxes(css(".offer")) {
    expect row.y < button.y and button.y + button.height <= row.y + row.height
    expect 0.0 < button.x and button.x + button.width < F64(width)
  }

  (jade, amber) = (tab.bounding_box(css("#prose-jade")), tab.bounding_box(css("#prose-amber")))
  expect 32.0 <= jade.height < amber.height
  tab.scroll_by(css("#prose-jade"), 0.0, -2000.0)
  expect jade.y <= tab.bounding_box(css("#prose-jade p:first-child")).y < jade.y + jade.height
}
