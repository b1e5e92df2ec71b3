import test_tabs { BrowserTab, css, open_tab }
import ../player {
  bearing, blade_count, build_hub, clear_the_logbook, drag, even, heading, offset, open_with,
  saved_hub,
}
import ./shapes

with test_tabs

fn report_on(offsets: [F64], misses: (F64, F64) = (0.0, 0.0)) -> BrowserTab {
  tab = open_tab("/")
  tab.click("{offsets.size + 1} blades")
  build_hub(tab, offsets, misses: misses)
  tab.click("Skip to the report")
  tab
}

fn marks_shown(tab: BrowserTab) -> List<Text> { tab.texts(css(".overall, .score h3")) }

test "only a perfect mark gets the highest praise" {
  expect verdict(100) == "Who needs a protractor?"
  for mark in 0..100 { expect verdict(mark) != verdict(100) }
}

test "the report measures each gap, and finds the heavy side" {
  tab = report_on([216.0, 82.0, 288.0, 144.0])
  expect marks_shown(tab) == ["84 out of 100", "Evenness 80", "Balance 79", "Braces 100"]
  expect tab.attribute(css(".score:has(.gap-sum) .bar div"), "style")?.contains("80%") == true
  expect tab.texts(css(".gap .size")) == ["82.0°", "62.0°", "72.0°", "72.0°", "72.0°"]
  expect tab.texts(css(".gap.stretched .error")) == ["+10.0°"]
  expect tab.texts(css(".gap.squeezed .error")) == ["−10.0°"]
  expect tab.is_visible("82.0° + 62.0° + 72.0° + 72.0° + 72.0° = 360.0°")
  expect tab.is_visible("The dashed lines are even, at 72.0° apart. This mark counts double.")
  expect tab.is_visible("87 g heavy on the arrow's side.")
  expect offset(tab, ".heavy-side") == 167.0
}

test "each figure is drawn in the middle of its own gap" {
  tab = report_on([216.0, 82.0, 288.0, 144.0])
  x = tab.attribute(css(".gap.squeezed .size"), "x")?.to_float() else panic("it has no x")
  y = tab.attribute(css(".gap.squeezed .size"), "y")?.to_float() else panic("it has no y")
  expect (x.atan2(-y).to_degrees() - heading(tab)).floor_mod(360.0).is_near(113.0, 1.0)
}

test "the dashed lines are even, and each blade and band is drawn where it was measured" {
  tab = report_on([216.0, 82.0, 288.0, 144.0])
  expect offset(tab, ".even-line:first-of-type") == 2.0
  expect offset(tab, ".turntable .blade:nth-child(2)") == 82.0
  first = (heading(tab) * 10.0).round().to_int_clamped()
  expect tab.attribute(css(".gap.squeezed path"), "d") == shapes.arc(first + 820, 620, 192.0)
}

test "seven blades can earn a perfect mark, and their gaps still total 360°" {
  tab = report_on([51.4, 102.9, 154.3, 205.7, 257.1, 308.6])
  expect marks_shown(tab) == ["100 out of 100", "Evenness 100", "Balance 100", "Braces 100"]
  expect tab.is_visible("51.4° + 51.5° + 51.4° + 51.4° + 51.4° + 51.5° + 51.4° = 360.0°")
  expect tab.texts(css(".gap .error")) == List.filled(7, "0.0°")
  expect tab.is_visible("No side is heavier.")
}

test "errors that cancel earn full marks for balance alone" {
  tab = report_on([30.0, 60.0, 120.0, 150.0, 180.0, 240.0, 270.0, 300.0])
  expect marks_shown(tab) == ["66 out of 100", "Evenness 33", "Balance 100", "Braces 100"]
  expect tab.is_visible("No side is heavier. Your errors canceled, but evenness still counts them.")
  expect tab.count(css(".heavy-side")) == 0
  expect tab.texts(css(".prompt h2")) == ["A flying spin dryer"]
}

test "each brace's miss is reported, and unbalances an even hub" {
  tab = open_tab("/")
  player.place_blades(tab, even)
  (sharp, blunt) = player.finish_hub(tab, misses: (12.0, -4.0))
  tab.click("Skip to the report")
  expect tab.texts(css(".brace-note > *")) == [
    "Asked for {sharp.to_fixed(0)}°", "Set to {(sharp + 12.0).to_fixed(1)}°", "+12.0°",
    "Asked for {blunt.to_fixed(0)}°", "Set to {(blunt - 4.0).to_fixed(1)}°", "−4.0°",
  ]

  (asked, got) =
    (bearing(tab, ".brace:first-child .asked"), bearing(tab, ".brace:first-child .got"))
  expect (got - asked).is_near(12.0, 0.01)
  [_, evenness, balance, braces] = marks_shown(tab) else panic("there should be four marks")
  expect evenness == "Evenness 100" and balance != "Balance 100" and braces == "Braces 76"
}

test "turning the finished hub changes nothing in the report" {
  tab = report_on([69.3, 150.1, 211.8, 290.4], misses: (3.0, -7.5))
  (first, panel, gaps) =
    (heading(tab), tab.texts(css(".prompt, .controls")), tab.texts(css(".gap")))
  drag(tab, 20.0, 157.0)
  tab.press("right")
  expect (heading(tab) - first).floor_mod(360.0).round_to(1) == 137.3
  expect tab.texts(css(".prompt, .controls")) == panel and tab.texts(css(".gap")) == gaps
}

test "the next hub is bare, and has as many blades to add" {
  tab = report_on([50.0, 100.0, 150.0, 200.0, 250.0, 300.0])
  tab.click("Build another hub")
  expect blade_count(tab) == 1 and tab.is_visible("6 blades to go.")
  tab.press("right")
  expect tab.is_disabled("Remove")
}

// The report of a saved hub, in whole degrees. Its blades and misses are in tenths.
fn in_whole_degrees(blades: Str, misses: (Int, Int) = (0, 0)) -> BrowserTab {
  tab = open_with([saved_hub(3000, blades: blades, misses: misses)])
  for button in ["Open No. 1", "Whole degrees"] { tab.click(button) }
  tab
}

fn chosen(tab: BrowserTab) -> Text { tab.texts(css(".precision [aria-pressed=true]")).join(", ") }
fn misses_shown(tab: BrowserTab) -> Text { tab.texts(css(".gap .error")).join(" ") }
fn evenness_shown(tab: BrowserTab) -> Text { marks_shown(tab)[1] }

// The line under Evenness, which has to agree with the hub.
fn gaps_shown(tab: BrowserTab) -> Text {
  line = tab.texts(css(".gap-sum")).join("")
  expect line.cut_text(" = ").0 == tab.texts(css(".gap .size")).join(" + ")
  line
}

test "a report starts in tenths, and can be read in whole degrees and back again" {
  tab = report_on([70.2, 146.1, 214.2, 291.0])
  expect chosen(tab) == "Tenths" and evenness_shown(tab) == "Evenness 82"
  expect gaps_shown(tab) == "70.2° + 75.9° + 68.1° + 76.8° + 69.0° = 360.0°"
  (report, marks) = (tab.texts(css(".workshop")), marks_shown(tab))
  tab.click("Whole degrees")
  expect chosen(tab) == "Whole degrees" and marks_shown(tab) == marks
  expect gaps_shown(tab) == "70° + 76° + 68° + 77° + 69° = 360°"
  expect misses_shown(tab) == "−2° +4° −4° +5° −3°"
  expect tab.is_visible("The dashed lines are even, at 72° apart. This mark counts double.")
  tab.click("Tenths")
  expect tab.texts(css(".workshop")) == report
}

test "the keyboard chooses too, and doesn't turn the hub" {
  tab = report_on([70.2, 146.1, 214.2, 291.0])
  (first, key) = (heading(tab), each("enter", "space"))
  for choice in ["Whole degrees", "Tenths"] {
    tab.press_in(choice, key)
    expect chosen(tab) == choice and tab.is_focused(choice) and heading(tab) == first
  }
}

test "a brace is set to its nearest degree, and misses by that figure" {
  tab = in_whole_degrees("0,720,1440,2160,2880", misses: (25, -4))
  expect tab.texts(css(".brace-note > *"))
    == ["Asked for 60°", "Set to 63°", "+3°", "Asked for 120°", "Set to 120°", "0°"]
  expect marks_shown(tab).last() == "Braces 95"
  tab.click("Tenths")
  expect marks_shown(tab).last() == "Braces 95" and tab.is_visible("Set to 62.5°")
}

test "misses too small to show still cost a mark, and the report says so" {
  tab = in_whole_degrees("0,722,1440,2160,2883")
  expect gaps_shown(tab) == "72° + 72° + 72° + 72° + 72° = 360°"
  expect misses_shown(tab) == "0° 0° 0° 0° 0°" and evenness_shown(tab) == "Evenness 99"
  expect tab.is_visible("Marks still count the tenths.")
  tab.click("Tenths")
  expect not tab.is_visible("Marks still count the tenths.")
}

test "seven blades' misses are still measured from 51.4°" {
  tab = in_whole_degrees("0,500,1040,1530,2090,2560,3100")
  expect misses_shown(tab) == "−1° +3° −2° +5° −4° +3° −1°"
  expect tab.is_visible("The dashed lines are even, at about 51° apart. This mark counts double.")
  tab.click("Tenths")
  expect tab.is_visible("The dashed lines are even, at 51.4° apart. This mark counts double.")
}

test "a perfect seven totals 360° with no misses, and reads the same however it's turned" {
  tab = in_whole_degrees("0,514,1029,1543,2057,2571,3086")
  for _ in 0..7 {
    expect gaps_shown(tab) == "52° + 52° + 51° + 51° + 51° + 52° + 51° = 360°"
    expect misses_shown(tab) == "0° 0° 0° 0° 0° 0° 0°"
    drag(tab, 20.0, 71.3)
  }

  expect heading(tab) == 299.1
}

test "whole degrees outlast turning the hub and flying it again" {
  tab = in_whole_degrees("0,389,800,1200,1632,2000,2400,2800,3197")
  line = "39° + 41° + 40° + 43° + 37° + 40° + 40° + 40° + 40° = 360°"
  expect gaps_shown(tab) == line
  expect tab.is_visible("The dashed lines are even, at 40° apart. This mark counts double.")
  drag(tab, 20.0, 157.5)
  for button in ["Fly it again", "Skip to the report"] { tab.click(button) }
  expect chosen(tab) == "Whole degrees" and evenness_shown(tab) == "Evenness 94"
  expect gaps_shown(tab) == line and misses_shown(tab) == "−1° +1° 0° +3° −3° 0° 0° 0° 0°"
}

test "whole degrees last through new hubs and old flights, until a reload" {
  tab = report_on([70.2, 146.1, 214.2, 291.0])
  for button in ["Whole degrees", "Build another hub"] { tab.click(button) }
  build_hub(tab, [70.3, 145.7, 214.0, 291.0])
  tab.click("Skip to the report")
  expect gaps_shown(tab) == "70° + 76° + 68° + 77° + 69° = 360°"
  tab.click("Open No. 1")
  expect chosen(tab) == "Whole degrees" and misses_shown(tab) == "−2° +4° −4° +5° −3°"
  tab.reload()
  tab.click("Open No. 1")
  expect chosen(tab) == "Tenths" and misses_shown(tab) == "−1.8° +3.9° −3.9° +4.8° −3.0°"
}

// The flower, the chart, the logbook, and how the first gap and the first brace are drawn.
fn all_but_the_figures(tab: BrowserTab) -> List<Text?> {
  [
    tab.texts(css(".sheet:not(.workshop)")).join(""),
    tab.attribute(css(".gap:first-child"), "class"),
    tab.attribute(css(".gap:first-child path"), "d"),
    tab.attribute(css(".gap:first-child path"), "stroke-width"),
    tab.attribute(css(".turntable .blade:nth-child(2)"), "transform"),
    tab.attribute(css(".brace:first-child .got"), "transform"),
  ]
}

test "whole degrees leave the flower, the logbook and the drawing as they were" {
  tab = report_on([72.4, 146.1, 214.2, 291.0], misses: (2.5, -0.4))
  before = all_but_the_figures(tab)
  expect before.all(it => it is not none) and has_tenths(tab, ".workshop")
  tab.click("Whole degrees")
  expect all_but_the_figures(tab) == before
  expect has_tenths(tab, ".eye") and not has_tenths(tab, ".workshop")
}

fn has_tenths(tab: BrowserTab, selector: Str) -> Bool {
  any digit in 0..10 { tab.has_text(css(selector), ".{digit}°") }
}

test "the figures follow a row with more blades or fewer, and the choice outlasts clearing" {
  tab = open_with([saved_hub(0), saved_hub(0, blades: "0,405,800,1200,1600,2000,2400,2800,3200")])
  for button in ["Open No. 1", "Whole degrees", "Open No. 2"] { tab.click(button) }
  expect gaps_shown(tab) == "41° + 39° + 40° + 40° + 40° + 40° + 40° + 40° + 40° = 360°"
  tab.click("Open No. 1")
  expect gaps_shown(tab) == "72° + 72° + 72° + 72° + 72° = 360°"
  clear_the_logbook(tab)
  tab.click("5 blades")
  player.build_by_keys(tab)
  expect chosen(tab) == "Whole degrees"
}
