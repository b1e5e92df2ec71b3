// A player for the page's tests, who sees only what's drawn. Angles here are in degrees.
import json
import test_tabs { BrowserTab, css, open_blank_tab, open_tab }

pub const even = [72.0, 144.0, 216.0, 288.0]

// These are even too, but out of turn, so that the order of placing them shows.
pub const jumbled_nine: List<F64> = [320.0, 40.0, 280.0, 80.0, 240.0, 120.0, 200.0, 160.0]

// What a player can be doing at the table, for a test that tries each.
pub type Work = adding | spacing | bracing | reading

// The bearing of a part, from its transform, which is "rotate(DEGREES)".
pub fn bearing(tab: BrowserTab, selector: Str) -> F64 {
  transform = tab.attribute(css(selector), "transform") else panic("it has no transform")
  transform.replace("rotate(", "").replace(")", "").to_float() else panic("it isn't a rotation")
}

pub fn heading(tab: BrowserTab) -> F64 { bearing(tab, ".turntable .blade.first") }

// Which eighth of the circle the first blade points into, counting clockwise from straight up.
pub fn eighth(tab: BrowserTab) -> Int {
  ((heading(tab) + 22.5) / 45.0).floor().to_int_clamped() % 8
}

// How far clockwise of the first blade a part is.
pub fn offset(tab: BrowserTab, selector: Str) -> F64 {
  (bearing(tab, selector) - heading(tab)).floor_mod(360.0).round_to(1)
}

pub fn selected_offset(tab: BrowserTab) -> F64 { offset(tab, ".turntable .blade.selected") }

pub fn point(tab: BrowserTab, degrees: F64, radius: F64 = 300.0) {
  radians = degrees.to_radians()
  tab.point_at(css(".turntable"), radius * radians.sin(), -radius * radians.cos())
}

pub fn drag(tab: BrowserTab, from: F64, to: F64) {
  point(tab, from)
  tab.pointer_down()
  point(tab, to)
  tab.pointer_up()
}

pub fn place_blades(tab: BrowserTab, offsets: [F64]) {
  first = heading(tab)
  for degrees in offsets { drag(tab, first + degrees, first + degrees) }
}

// Five blades are left on, and the last four of `jumbled_nine` are set aside.
pub fn set_four_aside(tab: BrowserTab) {
  tab.click("9 blades")
  place_blades(tab, jumbled_nine)
  tab.click("5 blades")
}

pub fn blade_count(tab: BrowserTab) -> Int { tab.count(css(".turntable .blade")) }

// Where each blade but the red one lies, in the order that they were placed.
pub fn placed(tab: BrowserTab) -> List<F64> {
  List.filled_by(blade_count(tab) - 1, i => offset(tab, ".turntable .blade:nth-of-type({i + 2})"))
}

// The step's heading, and the bearing of each part that's on the table.
pub fn on_the_bench(tab: BrowserTab) -> (List<Text>, List<F64>) {
  parts: List<Text> = if blade_count(tab) == 0 {
    [".strip.fixed", ".strip.swinging"]
  } else {
    List.filled_by(blade_count(tab), i => ".turntable .blade:nth-of-type({i + 1})")
  }

  (tab.texts(css(".prompt h2")), parts.map(part => bearing(tab, part)))
}

// The angle that the heading asks for, as in "Open the brace to 65°".
pub fn requested(tab: BrowserTab) -> F64 {
  title = tab.texts(css(".prompt h2")).join("")
  title.replace("Open the brace to ", "").replace("°", "").to_float() else panic("no brace is out")
}

pub fn brace_opening(tab: BrowserTab) -> F64 {
  (bearing(tab, ".strip.swinging") - bearing(tab, ".strip.fixed")).floor_mod(360.0).round_to(1)
}

pub fn open_brace(tab: BrowserTab, degrees: F64) {
  root = bearing(tab, ".strip.fixed")
  drag(tab, root + brace_opening(tab), root + degrees)
}

// Bolts down the blades that are on, opens the braces and takes off. It misses the two braces by
// the amounts given, and returns the angles that they asked for.
pub fn finish_hub(tab: BrowserTab, misses: (F64, F64) = (0.0, 0.0)) -> ignorable (F64, F64) {
  tab.click("Bolt them down")
  sharp = requested(tab)
  open_brace(tab, sharp + misses.0)
  tab.click("Tighten it")
  blunt = requested(tab)
  open_brace(tab, blunt + misses.1)
  tab.click("Tighten it and fly")
  (sharp, blunt)
}

// Builds a whole hub and takes off.
pub fn build_hub(tab: BrowserTab, offsets: [F64], misses: (F64, F64) = (0.0, 0.0)) {
  place_blades(tab, offsets)
  finish_hub(tab, misses: misses)
}

// Builds a lopsided hub of five blades, without the pointer.
pub fn build_by_keys(tab: BrowserTab) {
  for _ in 0..4 { tab.press("a") }
  for button in ["Bolt them down", "Tighten it"] {
    tab.click(button)
    tab.press("shift+right")
  }

  tab.click("Tighten it and fly")
  tab.click("Skip to the report")
}

pub fn hubs_flown(tab: BrowserTab) -> Text { tab.texts(css(".stats dd")).first() else "0" }

pub fn clear_the_logbook(tab: BrowserTab) {
  for button in ["Clear the logbook", "Clear it"] { tab.click(button) }
}

// A saved hub, in tenths of a degree. Its braces face 30° and 240° from its heading.
pub fn saved_hub(
  heading: Int,
  blades: Str = "0,720,1440,2160,2880",
  misses: (Int, Int) = (0, 0),
) -> Text {
  sharp = json.fill(`{"root":0,"requested":600,"opening":?}`, 600 + misses.0)
  blunt = json.fill(`{"root":1800,"requested":1200,"opening":?}`, 1200 + misses.1)
  `{"heading":` + "{heading},\"blades\":[{blades}],\"braces\":[{sharp},{blunt}]" + `}`
}

// Saves these as the first flights, in the second format. The page hears of it as from another tab.
pub fn save_flights(tab: BrowserTab, hubs: [Text]) {
  for i, hub in hubs {
    tab.store_file("flights/{i}", `{"number":` + "{i + 1},\"hub\":{hub}" + `}`)
  }
}

pub fn open_with(hubs: [Text]) -> BrowserTab {
  tab = open_tab("/")
  save_flights(tab, hubs)
  tab.reload()
  tab
}

// Opens the page in a browser that has these hubs in the first format's list.
pub fn open_with_first_format(hubs: [Text]) -> BrowserTab {
  tab = open_blank_tab()
  tab.store(:local, "logbook", `{"hubs":[` + hubs.join(",") + `]}`)
  tab.visit("/")
  tab
}

// Its flights have few frames, so that they're quick to wait for.
pub fn open_touch_screen(width: Int = 1280, height: Int = 800) -> BrowserTab {
  tab = open_blank_tab()
  tab.add_touch_screen()
  tab.resize(width, height)
  tab.visit("/")
  tab.set_frame_rate(10)
  tab
}
