import test_tabs { BrowserTab, open_tab }
import ../player { bearing, blade_count, brace_opening, drag, open_brace, requested }

with test_tabs

fn at_first_brace() -> BrowserTab {
  tab = open_tab("/")
  for _ in 0..4 { tab.click("Add") }
  tab.click("Bolt them down")
  tab
}

test "a brace can't be tightened until it's been opened" {
  tab = at_first_brace()
  expect blade_count(tab) == 0 and brace_opening(tab) == 5.0 and tab.is_disabled("Tighten it")
  open_brace(tab, 47.5)
  expect brace_opening(tab) == 47.5 and requested(tab) < 90.0
  tab.double_click("Tighten it")
  expect brace_opening(tab) == 5.0 and requested(tab) > 90.0
}

test "going back from the second brace finds the first as it was left" {
  tab = at_first_brace()
  sharp = requested(tab)
  open_brace(tab, 47.5)
  tab.click("Tighten it")
  open_brace(tab, 130.0)
  tab.click("Back")
  expect requested(tab) == sharp and brace_opening(tab) == 47.5
  tab.click("Tighten it")
  expect brace_opening(tab) == 130.0
}

test "the brace is judged at the bearing where the logbook and the report then have it" {
  tab = at_first_brace()
  root = bearing(tab, ".strip.fixed")
  for button in ["Tighten it", "Tighten it and fly"] {
    tab.press("right")
    tab.click(button)
  }

  tab.click("Skip to the report")
  expect bearing(tab, ".brace:first-child .fixed") == root
}

test "the arm jumps to a press that's far from it, and stops when it's flat or folded" {
  tab = at_first_brace()
  root = bearing(tab, ".strip.fixed")
  drag(tab, root + 100.0, root + 100.0)
  expect brace_opening(tab) == 100.0
  open_brace(tab, 220.0)
  expect brace_opening(tab) == 180.0
  open_brace(tab, -30.0)
  expect brace_opening(tab) == 5.0 and tab.is_visible("It's still folded.")
}

test "a key that's held goes on swinging the arm" {
  tab = at_first_brace()
  tab.key_down("right")
  for _ in 0..3 { tab.key_repeat("right") }
  expect brace_opening(tab) == 6.2
}

test "the keys swing a brace, and leave the blades alone" {
  tab = at_first_brace()
  for key in ["shift+right", "shift+right", "left", "backspace"] { tab.press(key) }
  expect brace_opening(tab) == 14.1
  tab.click("Back")
  expect blade_count(tab) == 5 and player.selected_offset(tab) == 92.0
  tab.click("Bolt them down")
  expect brace_opening(tab) == 14.1
}
