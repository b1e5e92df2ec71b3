import test_tabs { BrowserTab, css, open_tab, role }
import ./player { build_by_keys, build_hub, open_with, saved_hub }

with test_tabs

fn fits(tab: BrowserTab) -> Bool {
  ["html", ".controls"].all(selector => not tab.overflows_horizontally(css(selector)))
}

test "every step fits a small phone" {
  tab = open_with([saved_hub(0)])
  tab.resize(340, 700)
  expect fits(tab)
  build_hub(tab, [70.0, 150.0, 210.0, 290.0])
  expect fits(tab)
  tab.click("Skip to the report")
  expect fits(tab)
}

test "a report of nine blades fits a small phone, in tenths or whole degrees" {
  hub = saved_hub(0, blades: "0,389,800,1200,1632,2000,2400,2800,3197", misses: (-125, 254))
  tab = open_with([hub])
  tab.resize(340, 700)
  for button in ["Open No. 1", "Whole degrees", "Tenths"] {
    tab.click(button)
    expect fits(tab)
  }
}

test "each step's heading takes the focus" {
  tab = open_tab("/")
  build_by_keys(tab)
  expect tab.is_focused(css(".prompt h2"))
  tab.click("Build another hub")
  expect tab.is_focused(css(".prompt h2"))
}

test "the list of keys opens, and keys don't reach the bench behind it" {
  tab = open_tab("/")
  tab.click("Keys")
  tab.press("a")
  expect tab.is_visible("Swing clockwise") and player.blade_count(tab) == 1
  tab.click("Close")
  tab.press("a")
  expect not tab.is_visible("Swing clockwise") and player.blade_count(tab) == 2
}

test "the list of keys is there however narrow or zoomed the window is" {
  tab = open_tab("/")
  tab.resize(each(340, 640, 1280), 700)
  tab.press_in("Keys", "enter")
  expect tab.is_visible("Pick the next blade") and not tab.overflows_horizontally(css("dialog"))
}

test "a flight still gets its report when the browser has no room to save it" {
  tab = open_tab("/")
  tab.set_storage_full(true)
  build_by_keys(tab)
  expect tab.is_visible("Technically, it flew")
}

test "random use breaks nothing, before a flight or after one" {
  set_time_limit(120s)
  tab = open_with([saved_hub(0)])
  tab.set_frame_rate(2)
  if each(false, true) { build_by_keys(tab) }
  tab.run_random_steps(60)
}

// Each row of choices as a screen reader gives it, with the words of every button that's pressed.
fn choices_made(tab: BrowserTab) -> List<Text> {
  names: List<Str> = [
    "Number of blades", "Show angles in", "Hubs to show", "Angles to show", "Flights to chart",
    "Mark to chart",
  ]

  shown = names.filter(name => tab.count(role(:group, name)) == 1)
  expect tab.count(css(".segmented")) == shown.size
  shown.map(name => {
    pressed = tab.texts(css("[aria-label='{name}'] [aria-pressed=true]"))
    "{name}: {pressed.join(", ")}"
  })
}

test "each row of choices is a named group, with just one button pressed" {
  tab = open_with(List.filled(21, saved_hub(0)))
  below: List<Text> = [
    "Hubs to show: All hubs",
    "Angles to show: All angles",
    "Flights to chart: 5 blades",
    "Mark to chart: Mark",
  ]

  expect choices_made(tab) == ["Number of blades: 5 blades"] + below
  tab.click("Open No. 21")
  expect choices_made(tab) == ["Show angles in: Tenths"] + below
  tab.click("Braces only")
  player.clear_the_logbook(tab)
  expect choices_made(tab) == ["Number of blades: 5 blades", "Angles to show: Braces only"]
}
