import test_tabs { BrowserTab, css }
import ./player { open_with, place_blades, placed, saved_hub }

with test_tabs

const nine = [40.0, 80.0, 120.0, 160.0, 200.0, 240.0, 280.0, 320.0]

// Five blades are on, and four are set aside. The logbook has two pages.
fn open_with_four_aside() -> BrowserTab {
  tab = open_with(List.filled_by(20, i => saved_hub(i * 100)))
  tab.resize(1280, 900)
  tab.click("9 blades")
  place_blades(tab, nine)
  tab.click("5 blades")
  tab
}

test "down at the logbook, the keys leave the hub alone, and they work again at the table" {
  set_time_limit(120s)
  tab = open_with_four_aside()
  tab.hover("Next page")
  tab.focus("Next page")
  for key in ["right", "n", "backspace", "a"] { tab.press(key) }
  tab.hover(css("h1"))
  tab.click("9 blades")
  expect placed(tab) == nine
  tab.press("right")
  expect player.selected_offset(tab) == 320.3
}
