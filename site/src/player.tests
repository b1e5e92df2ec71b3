// A player for the page's tests, who sees only what's drawn. Angles here are in degrees.
import test_tabs { BrowserTab, css }

// The bearing of a part, from its transform, which is "rotate(DEGREES)".
pub fn bearing(tab: BrowserTab, selector: Str) -> F64 {
  transform = tab.attribute(css(selector), "transform") else panic("it has no transform")
  transform.replace("rotate(", "").replace(")", "").to_float() else panic("it isn't a rotation")
}

pub fn heading(tab: BrowserTab) -> F64 { bearing(tab, ".turntable .blade.first") }

// How far clockwise of the first blade the selected one is.
pub fn selected_offset(tab: BrowserTab) -> F64 {
  (bearing(tab, ".turntable .blade.selected") - heading(tab)).floor_mod(360.0).round_to(1)
}

pub fn point(tab: BrowserTab, degrees: F64, radius: F64 = 300.0) {
  radians = degrees.to_radians()
  tab.point_at(css(".turntable"), radius * radians.sin(), -radius * radians.cos())
}

pub fn drag(tab: BrowserTab, from: F64, to: F64) {
  point(tab, from)
  tab.pointer_down()
  point(tab, to)
  tab.pointer_up()
}

pub fn place_blades(tab: BrowserTab, offsets: [F64]) {
  first = heading(tab)
  for offset in offsets { drag(tab, first + offset, first + offset) }
}

pub fn blade_count(tab: BrowserTab) -> Int { tab.count(css(".turntable .blade")) }

// The angle that the heading asks for, as in "Open the brace to 65°".
pub fn requested(tab: BrowserTab) -> F64 {
  title = tab.texts(css(".prompt h2")).join("")
  title.replace("Open the brace to ", "").replace("°", "").to_float() else panic("no brace is out")
}

pub fn brace_opening(tab: BrowserTab) -> F64 {
  (bearing(tab, ".strip.swinging") - bearing(tab, ".strip.fixed")).floor_mod(360.0).round_to(1)
}

pub fn open_brace(tab: BrowserTab, degrees: F64) {
  root = bearing(tab, ".strip.fixed")
  drag(tab, root + brace_opening(tab), root + degrees)
}

// Builds a whole hub, and misses the two braces by the amounts given.
pub fn build_hub(tab: BrowserTab, offsets: [F64], misses: (F64, F64) = (0.0, 0.0)) {
  place_blades(tab, offsets)
  tab.click("Bolt them down")
  open_brace(tab, requested(tab) + misses.0)
  tab.click("Tighten it")
  open_brace(tab, requested(tab) + misses.1)
  tab.click("Tighten it and fly")
}
