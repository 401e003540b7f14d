// The dialog on how to play.
import test_tabs { role }
import ../helpers/readings { wax }
import ../helpers/steps { act }
import ../helpers/tabs { open_page }

with test_tabs

test "keys do nothing to the night while the help is open" {
  tab = open_page()
  act(tab, "amber", ["Step both ways"])
  tab.click("How to play")
  tab.press("z")
  expect tab.has_text(role(:dialog), "You all burn one candle.")
  expect tab.has_text(role(:dialog), "In a dream, the palace rearranges itself")
  expect tab.has_text(role(:dialog), "Click on a room to walk there, however far it is")
  tab.click("Close")
  expect tab.count(role(:dialog)) == 0 and wax(tab) == "18 of 20 wax"
}

test "all of the help fits in a desktop's window, down to its Close button" {
  tab = open_page()
  tab.click("How to play")
  (help, close) = (tab.bounding_box(role(:dialog)), tab.bounding_box("Close"))
  expect close.y + close.height <= help.y + help.height <= 800.0
}
