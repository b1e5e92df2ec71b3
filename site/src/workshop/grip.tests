import test_tabs { css, open_tab }
import ../player { blade_count, even, heading, place_blades, point, selected_offset }

with test_tabs

test "a blade is dragged from where it was grabbed, and stays where it's let go" {
  tab = open_tab("/")
  place_blades(tab, [70.0, 150.0])
  player.drag(tab, heading(tab) + 75.0, heading(tab) + 95.0)
  point(tab, heading(tab) + 200.0)
  expect blade_count(tab) == 3 and selected_offset(tab) == 90.0
}

test "removing the blade that's being dragged doesn't drag another" {
  tab = open_tab("/")
  place_blades(tab, [70.0])
  point(tab, heading(tab) + 150.0)
  tab.pointer_down()
  tab.press("backspace")
  point(tab, heading(tab) + 200.0)
  expect blade_count(tab) == 2 and selected_offset(tab) == 70.0
}

test "a nudge lets go of the blade that's being dragged" {
  tab = open_tab("/")
  place_blades(tab, even)
  point(tab, heading(tab) + 72.0)
  tab.pointer_down()
  tab.press("right")
  point(tab, heading(tab) + 100.0)
  tab.pointer_up()
  expect player.placed(tab) == [72.3, 144.0, 216.0, 288.0]
}

test "a second finger is ignored, and an interrupted touch lets go" {
  tab = player.open_touch_screen()
  tab.finger_down(css(".turntable"), 250.0, 0.0)
  tab.finger_down(css(".turntable"), -250.0, 0.0, finger: 2)
  tab.finger_move(css(".turntable"), 0.0, 250.0, finger: 2)
  expect blade_count(tab) == 2 and player.bearing(tab, ".blade.selected") == 90.0
  tab.cancel_touch()
  tab.finger_down(css(".turntable"), -250.0, 0.0, finger: 2)
  expect blade_count(tab) == 3
}
