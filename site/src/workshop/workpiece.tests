// Blades that are set aside. views/blade_step.tests has adding, picking and removing them.
import test_tabs { css, open_tab }
import ../player {
  blade_count, finish_hub, heading, jumbled_nine, place_blades, placed, set_four_aside,
}

with test_tabs

test "blades that were set aside come back, earliest first, even after a reload" {
  tab = open_tab("/")
  set_four_aside(tab)
  expect placed(tab) == [320.0, 40.0, 280.0, 80.0] and tab.count(css(".helicopter .blade")) == 5
  tab.click("7 blades")
  expect placed(tab) == [320.0, 40.0, 280.0, 80.0, 240.0, 120.0]
  tab.reload()
  tab.click("9 blades")
  expect placed(tab) == jumbled_nine
  finish_hub(tab)
  tab.click("Skip to the report")
  expect tab.texts(css(".gap .size")) == List.filled(9, "40.0°")
}

test "picking a blade, or trying to add one that doesn't fit, forgets nothing" {
  tab = open_tab("/")
  set_four_aside(tab)
  for key in ["n", "a"] { tab.press(key) }
  expect player.selected_offset(tab) == 280.0

  // The pointer slides along the blade that it holds, which doesn't turn it.
  player.point(tab, heading(tab) + 43.0)
  tab.pointer_down()
  player.point(tab, heading(tab) + 43.0, radius: 250.0)
  tab.pointer_up()
  expect player.selected_offset(tab) == 40.0
  tab.click("9 blades")
  expect placed(tab) == jumbled_nine
}

type Change = nudge | nudge_and_back | drag | remove | remove_and_add | bolt_down

test "changing a blade, or bolting them down, forgets those that were set aside" {
  set_time_limit(120s)
  tab = open_tab("/")
  set_four_aside(tab)
  change = Change.all[each(0..6)]
  match change {
    :nudge => tab.click("Nudge clockwise")
    :nudge_and_back => for key in ["right", "left"] { tab.press(key) }
    :drag => player.drag(tab, heading(tab) + 80.0, heading(tab) + 100.0)
    :remove => tab.click("Remove")
    :remove_and_add => {
      tab.click("Remove")
      place_blades(tab, [80.0])
    }
    :bolt_down => for button in ["Bolt them down", "Back"] { tab.click(button) }
  }

  left_on = placed(tab)
  tab.reload()
  tab.click("9 blades")
  expect placed(tab) == left_on
  expect tab.is_visible(if change == :remove { "5 blades to go." } else { "4 blades to go." })
}

test "blades that were set aside don't count, and aren't handed on to the next hub" {
  tab = open_tab("/")
  set_four_aside(tab)
  finish_hub(tab)
  tab.click("Skip to the report")
  expect tab.is_visible("40.0° + 40.0° + 200.0° + 40.0° + 40.0° = 360.0°")
  expect tab.texts(css("tbody td:nth-child(2)")) == ["5"]
  expect tab.texts(css(".flower .total")) == ["7"]
  tab.click("Build another hub")
  tab.click("9 blades")
  expect blade_count(tab) == 1 and tab.is_visible("8 blades to go.")
}
