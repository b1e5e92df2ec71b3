import test_tabs { BrowserTab, css, open_tab }
import ../player { bearing, blade_count, build_hub, drag, heading, offset }
import ./shapes

with test_tabs

fn report_on(offsets: [F64], misses: (F64, F64) = (0.0, 0.0)) -> BrowserTab {
  tab = open_tab("/")
  tab.click("{offsets.size + 1} blades")
  build_hub(tab, offsets, misses: misses)
  tab.click("Skip to the report")
  tab
}

fn marks_shown(tab: BrowserTab) -> List<Text> { tab.texts(css(".overall, .score h3")) }

test "only a perfect mark gets the highest praise" {
  expect verdict(100) == "Who needs a protractor?"
  for mark in 0..100 { expect verdict(mark) != verdict(100) }
}

test "the report measures each gap, and finds the heavy side" {
  tab = report_on([216.0, 82.0, 288.0, 144.0])
  expect marks_shown(tab) == ["84 out of 100", "Evenness 80", "Balance 79", "Braces 100"]
  expect tab.attribute(css(".score:first-child .bar div"), "style")?.contains("80%") == true
  expect tab.texts(css(".gap .size")) == ["82.0°", "62.0°", "72.0°", "72.0°", "72.0°"]
  expect tab.texts(css(".gap.stretched .error")) == ["+10.0°"]
  expect tab.texts(css(".gap.squeezed .error")) == ["−10.0°"]
  expect tab.is_visible("82.0° + 62.0° + 72.0° + 72.0° + 72.0° = 360.0°")
  expect tab.is_visible("The dashed lines are even, at 72.0° apart. This mark counts double.")
  expect tab.is_visible("87 g heavy on the arrow's side.")
  expect offset(tab, ".heavy-side") == 167.0
}

test "each figure is drawn in the middle of its own gap" {
  tab = report_on([216.0, 82.0, 288.0, 144.0])
  x = tab.attribute(css(".gap.squeezed .size"), "x")?.to_float() else panic("it has no x")
  y = tab.attribute(css(".gap.squeezed .size"), "y")?.to_float() else panic("it has no y")
  expect (x.atan2(-y).to_degrees() - heading(tab)).floor_mod(360.0).is_near(113.0, 1.0)
}

test "the dashed lines are even, and each blade and band is drawn where it was measured" {
  tab = report_on([216.0, 82.0, 288.0, 144.0])
  expect offset(tab, ".even-line:first-of-type") == 2.0
  expect offset(tab, ".turntable .blade:nth-child(2)") == 82.0
  first = (heading(tab) * 10.0).round().to_int_clamped()
  expect tab.attribute(css(".gap.squeezed path"), "d") == shapes.arc(first + 820, 620, 192.0)
}

test "seven blades can earn a perfect mark, and their gaps still total 360°" {
  tab = report_on([51.4, 102.9, 154.3, 205.7, 257.1, 308.6])
  expect marks_shown(tab) == ["100 out of 100", "Evenness 100", "Balance 100", "Braces 100"]
  expect tab.is_visible("51.4° + 51.5° + 51.4° + 51.4° + 51.4° + 51.5° + 51.4° = 360.0°")
  expect tab.texts(css(".gap .error")) == List.filled(7, "0.0°")
  expect tab.is_visible("No side is heavier.")
}

test "errors that cancel earn full marks for balance alone" {
  tab = report_on([30.0, 60.0, 120.0, 150.0, 180.0, 240.0, 270.0, 300.0])
  expect marks_shown(tab) == ["66 out of 100", "Evenness 33", "Balance 100", "Braces 100"]
  expect tab.is_visible("No side is heavier. Your errors canceled, but evenness still counts them.")
  expect tab.count(css(".heavy-side")) == 0
  expect tab.texts(css(".prompt h2")) == ["A flying spin dryer"]
}

test "each brace's miss is reported, and unbalances an even hub" {
  tab = open_tab("/")
  (sharp, blunt) = build_hub(tab, [72.0, 144.0, 216.0, 288.0], misses: (12.0, -4.0))
  tab.click("Skip to the report")
  expect tab.texts(css(".brace-note > *")) == [
    "Asked for {sharp.to_fixed(0)}°", "Set to {(sharp + 12.0).to_fixed(1)}°", "+12.0°",
    "Asked for {blunt.to_fixed(0)}°", "Set to {(blunt - 4.0).to_fixed(1)}°", "−4.0°",
  ]

  (asked, got) =
    (bearing(tab, ".brace:first-child .asked"), bearing(tab, ".brace:first-child .got"))
  expect (got - asked).is_near(12.0, 0.01)
  [_, evenness, balance, braces] = marks_shown(tab) else panic("there should be four marks")
  expect evenness == "Evenness 100" and balance != "Balance 100" and braces == "Braces 76"
}

test "turning the finished hub changes nothing in the report" {
  tab = report_on([69.3, 150.1, 211.8, 290.4], misses: (3.0, -7.5))
  (first, panel, gaps) =
    (heading(tab), tab.texts(css(".prompt, .controls")), tab.texts(css(".gap")))
  drag(tab, 20.0, 157.0)
  tab.press("right")
  expect (heading(tab) - first).floor_mod(360.0).round_to(1) == 137.3
  expect tab.texts(css(".prompt, .controls")) == panel and tab.texts(css(".gap")) == gaps
}

test "the next hub is bare, and has as many blades to add" {
  tab = report_on([50.0, 100.0, 150.0, 200.0, 250.0, 300.0])
  tab.click("Build another hub")
  expect blade_count(tab) == 1 and tab.is_visible("6 blades to go.")
  tab.press("right")
  expect tab.is_disabled("Remove")
}
