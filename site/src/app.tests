import test_tabs { BrowserTab, css, open_tab, role }
import ./player { build_by_keys, open_with, saved_hub }

with test_tabs

test "the list of keys opens, and keys don't reach the bench behind it" {
  tab = open_tab("/")
  tab.click("Keys")
  tab.press("a")
  expect tab.is_visible("Swing clockwise") and player.blade_count(tab) == 1
  tab.click("Close")
  tab.press("a")
  expect not tab.is_visible("Swing clockwise") and player.blade_count(tab) == 2
}

test "the list of keys is there however narrow or zoomed the window is" {
  tab = open_tab("/")
  tab.resize(each(340, 640, 1280), 700)
  tab.press_in("Keys", "enter")
  expect tab.is_visible("Pick the next blade") and not tab.overflows_horizontally(css("dialog"))
}

test "a flight still gets its report when the browser has no room to save it" {
  tab = open_tab("/")
  tab.set_storage_full(true)
  build_by_keys(tab)
  expect tab.is_visible("Technically, it flew")
}

test "random use breaks nothing, before a flight or after one" {
  set_time_limit(120s)
  tab = open_with([saved_hub(0)])
  tab.set_frame_rate(2)
  if each(false, true) { build_by_keys(tab) }
  tab.run_random_steps(60)
}

// Each row of choices as a screen reader gives it, with the words of every button that's pressed.
fn choices_made(tab: BrowserTab) -> List<Text> {
  names: List<Str> = [
    "Number of blades", "Show angles in", "Hubs to show", "Angles to show", "Flights to chart",
    "Mark to chart",
  ]

  shown = names.filter(name => tab.count(role(:group, name)) == 1)
  expect tab.count(css(".segmented")) == shown.size
  shown.map(name => {
    pressed = tab.texts(css("[aria-label='{name}'] [aria-pressed=true]"))
    "{name}: {pressed.join(", ")}"
  })
}

test "each row of choices is a named group, with just one button pressed" {
  tab = open_with(List.filled(21, saved_hub(0)))
  below: List<Text> = [
    "Hubs to show: All hubs",
    "Angles to show: All angles",
    "Flights to chart: 5 blades",
    "Mark to chart: Mark",
  ]

  expect choices_made(tab) == ["Number of blades: 5 blades"] + below
  tab.click("Open No. 21")
  expect choices_made(tab) == ["Show angles in: Tenths"] + below
  tab.click("Braces only")
  player.clear_the_logbook(tab)
  expect choices_made(tab) == ["Number of blades: 5 blades", "Angles to show: Braces only"]
}
