// How each step fits the window, and what's in view as it opens.
import random
import test_tabs { BrowserTab, css, open_tab, wait }
import ../player { build_by_keys, build_hub, even, open_touch_screen, open_with, saved_hub }

with test_tabs

data Screen { tab: BrowserTab, width: Int, height: Int }

fn open_screen(width: Int, height: Int) -> Screen {
  Screen { tab: open_touch_screen(width, height), width, height }
}

// Those of these that aren't wholly in the window. A page scrolls by whole pixels.
fn Screen.cut_off(self, selectors: [Str]) -> List<Text> {
  var cut = List<Text>()
  for selector in selectors {
    box = @tab.bounding_box(css(selector))
    fits_across = box.x >= -0.5 and box.x + box.width <= F64(@width) + 0.5
    fits_down = box.y >= -0.5 and box.y + box.height <= F64(@height) + 0.5
    if not (fits_across and fits_down) { cut.push("{selector} at {@width} × {@height}") }
  }

  cut
}

test "a phone that's held sideways shows the whole table, and the whole sky at takeoff" {
  set_time_limit(120s)
  (width, height) = each((844, 340), (915, 360))
  screen = open_screen(width, height)
  expect screen.cut_off([".turntable"]) == []
  build_hub(screen.tab, even)
  expect screen.cut_off([".sky"]) == []
}

// The smallest windows, the usual phones, and then some of any shape. Half of those are small.
fn window_sizes() -> List<(Int, Int)> {
  var sizes: List<(Int, Int)> = [
    (568, 280), (320, 480), (667, 331), (375, 553), (390, 664), (1024, 500), (1920, 280),
    (320, 1200),
  ]

  var rng = random.new(26)
  for i in 0..12 {
    (width, height) = if i % 2 == 0 { (568, 280) } else { (320, 480) }
    spread = if i < 6 { 300 } else { 900 }
    sizes.push((width + rng.below(spread), height + rng.below(spread / 2)))
  }

  sizes
}

// Presses a button without scrolling to it, once the page has been scrolled down by `scroll`, or
// up.
fn Screen.go_on(self, button: Str, scroll: F64) {
  @tab.focus(button)
  @tab.scroll_by(css(".stage"), 0.0, scroll)
  @tab.fire_event(button, "click")
}

test "in any window, each step opens in view, wherever the page was scrolled to" {
  set_time_limit(240s)
  (width, height) = window_sizes()[each(0..20)]
  screen = open_screen(width, height)
  (tab, bench) = (screen.tab, [".prompt h2", ".turntable", ".controls > .primary"])
  expect screen.cut_off(bench) == [] and not tab.overflows_horizontally(css(".tools"))
  tab.click("9 blades")
  for _ in 0..8 { tab.press("a") }
  for (button, scroll) in [("Bolt them down", 3000.0), ("Tighten it", -3000.0)] {
    screen.go_on(button, scroll)
    expect screen.cut_off(bench) == []
    tab.press("shift+right")
  }

  tab.reload()
  expect screen.cut_off(bench) == []
  screen.go_on("Tighten it and fly", 70.0)
  expect screen.cut_off([".sky"]) == []
  screen.go_on("Skip to the report", -3000.0)
  expect screen.cut_off([".turntable"]) == []
  screen.go_on("Fly it again", 3000.0)
  expect screen.cut_off([".sky"]) == []
  wait(15s)
  expect screen.cut_off([".turntable"]) == []
  tab.click("Open No. 1")
  expect screen.cut_off([".turntable"]) == []
  tab.click("Back to the bench")
  expect screen.cut_off(bench) == []
}

test "the window's size changes no angle, mark or hoop" {
  set_time_limit(240s)
  (width, height) =
    each((844, 340), (915, 360), (667, 331), (568, 280), (1024, 500), (375, 553), (320, 480))

  tab = open_touch_screen(width, height)
  build_hub(tab, even)

  // The hoops pass 1.6 s apart. These are their heights in the picture.
  for i, y in [371.0, 296.0, 446.0, 371.0, 221.0, 371.0] {
    tab.finger_down(css(".sky"), 400.0, y)
    tab.finger_up()
    wait(if i == 0 { 3750ms } else { 1615ms })
  }

  wait(4s)
  expect tab.is_visible("You landed with 6 hoops cleared.")
  expect tab.texts(css(".overall strong")) == ["100"]
  expect tab.texts(css(".gap .size")) == List.filled(5, "72.0°")
}

test "a large window shows the masthead too, and a tall phone's table is as wide as it can be" {
  desk = open_screen(1280, 900)
  expect desk.cut_off([".masthead", ".workshop"]) == []
  expect desk.tab.bounding_box(css(".turntable")).width == 766.0
  expect open_screen(390, 664).tab.bounding_box(css(".turntable")).width >= 364.0
}

test "on a small phone, the button that goes on is in view with the table" {
  screen = open_screen(375, 553)
  expect screen.cut_off([".turntable", ".controls > .primary"]) == []
}

test "Enter still presses a report's button with the table out of sight, and the next hub shows" {
  set_time_limit(120s)
  screen = open_screen(375, 553)
  tab = screen.tab
  build_hub(tab, even)
  tab.click("Skip to the report")
  tab.focus("Build another hub")
  tab.scroll_by(css(".controls"), 0.0, 3000.0)
  table = tab.bounding_box(css(".turntable"))
  expect table.y + table.height < 0.0
  tab.press("enter")
  expect tab.is_visible("4 blades to go.") and screen.cut_off([".turntable"]) == []
}

fn table_width(tab: BrowserTab) -> F64 { tab.bounding_box(css(".turntable")).width.round() }

test "the table is as large as each window allows, while building and in the report" {
  set_time_limit(120s)
  (width, height, building, reading) = each(
    (568, 280, 236.0, 236.0),
    (844, 340, 330.0, 330.0),
    (320, 480, 210.0, 294.0),
    (375, 553, 283.0, 349.0),
    (768, 1024, 614.0, 720.0),
  )

  tab = open_touch_screen(width, height)
  expect table_width(tab) == building
  build_by_keys(tab)
  expect table_width(tab) == reading
}

fn fits(tab: BrowserTab) -> Bool {
  ["html", ".controls"].all(selector => not tab.overflows_horizontally(css(selector)))
}

test "every step fits a small phone" {
  tab = open_with([saved_hub(0)])
  tab.resize(340, 700)
  expect fits(tab)
  build_hub(tab, [70.0, 150.0, 210.0, 290.0])
  expect fits(tab)
  tab.click("Skip to the report")
  expect fits(tab)
}

test "a report of nine blades fits a small phone, in tenths or whole degrees" {
  hub = saved_hub(0, blades: "0,389,800,1200,1632,2000,2400,2800,3197", misses: (-125, 254))
  tab = open_with([hub])
  tab.resize(340, 700)
  for button in ["Open No. 1", "Whole degrees", "Tenths"] {
    tab.click(button)
    expect fits(tab)
  }
}

test "each step's heading takes the focus" {
  tab = open_tab("/")
  build_by_keys(tab)
  expect tab.is_focused(css(".prompt h2"))
  tab.click("Build another hub")
  expect tab.is_focused(css(".prompt h2"))
}
