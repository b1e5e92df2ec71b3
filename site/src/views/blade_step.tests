import test_tabs { BrowserTab, css, open_tab }
import ../player { blade_count, drag, heading, place_blades, point, selected_offset }

with test_tabs

fn progress_shown(tab: BrowserTab) -> Text { tab.texts(css(".progress")).join("") }

test "each press adds a blade where it lands, until they're all on" {
  tab = open_tab("/")
  expect blade_count(tab) == 1 and progress_shown(tab) == "4 blades to go."
  place_blades(tab, [70.0, 215.5, 144.0])
  expect selected_offset(tab) == 144.0 and progress_shown(tab) == "1 blade to go."
  expect tab.count(css(".helicopter .blade")) == 4
  place_blades(tab, [290.0, 30.0])
  expect blade_count(tab) == 5 and progress_shown(tab) == "They're all on. Do they look even?"

  // The extra press only picked the nearest blade.
  expect selected_offset(tab) == 70.0
}

test "a ghost shows where a press would add a blade, and nowhere else" {
  tab = open_tab("/")
  place_blades(tab, [70.0])
  expect tab.count(css(".ghost-blade")) == 0
  point(tab, heading(tab) + 200.0)
  expect tab.count(css(".ghost-blade")) == 1 and player.offset(tab, ".ghost-blade") == 200.0
  point(tab, 0.0, radius: 5.0)
  tab.pointer_down()
  tab.pointer_up()
  expect tab.count(css(".ghost-blade")) == 0 and blade_count(tab) == 2
}

test "trying to drag the red blade moves nothing" {
  tab = open_tab("/")
  first = heading(tab)
  drag(tab, first + 3.0, first + 50.0)
  expect blade_count(tab) == 1 and heading(tab) == first
}

test "trying to drag the red blade moves nothing when all the blades are on, either" {
  tab = open_tab("/")
  place_blades(tab, [72.0, 144.0, 216.0, 280.0])
  drag(tab, heading(tab), heading(tab) + 20.0)
  expect player.offset(tab, ".turntable .blade:nth-of-type(2)") == 72.0
}

test "a right click adds no blade" {
  tab = open_tab("/")
  point(tab, heading(tab) + 100.0)
  tab.right_click(css(".turntable"))
  expect blade_count(tab) == 1
}

test "overlapping blades are pointed out" {
  tab = open_tab("/")
  place_blades(tab, [70.0, 85.0, 200.0, 280.0])
  expect tab.is_disabled("Bolt them down")
  expect tab.count(css(".clashing")) == 2
  expect progress_shown(tab) == "Some blades overlap. Move them apart."
  drag(tab, heading(tab) + 85.0, heading(tab) + 140.0)
  expect tab.count(css(".clashing")) == 0 and tab.is_enabled("Bolt them down")
}

test "changing the number of blades keeps those that fit" {
  tab = open_tab("/")
  tab.click("9 blades")
  place_blades(tab, [40.0, 80.0, 120.0, 160.0, 200.0, 240.0])
  expect progress_shown(tab) == "2 blades to go." and tab.is_visible("Space 9 blades evenly")
  tab.click("5 blades")
  expect blade_count(tab) == 5 and selected_offset(tab) == 160.0
}

test "the buttons and the keys add, pick, move and remove blades" {
  tab = open_tab("/")
  for key in ["n", "right", "backspace"] { tab.press(key) }
  expect blade_count(tab) == 1 and tab.is_disabled("Remove")
  tab.click("Add")
  tab.click("Nudge clockwise")
  expect selected_offset(tab) == 23.3
  for key in ["a", "shift+right", "shift+right", "left"] { tab.press(key) }
  expect selected_offset(tab) == 55.4
  tab.press("n")
  tab.click("Nudge anticlockwise")
  expect selected_offset(tab) == 23.0
  tab.click("Remove")
  expect blade_count(tab) == 2 and selected_offset(tab) == 55.4
}
