import test_tabs { open_tab }
import ./player { blade_count, heading, place_blades }

with test_tabs

test "a half-built hub is still on the bench after a reload" {
  tab = open_tab("/")
  tab.click("9 blades")
  place_blades(tab, [40.0, 80.0, 121.5])
  first = heading(tab)
  tab.reload()
  expect blade_count(tab) == 4 and tab.is_visible("5 blades to go.")
  expect heading(tab) == first and player.selected_offset(tab) == 121.5
}
