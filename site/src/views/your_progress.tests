import test_tabs { BrowserTab, css, open_tab }
import ../player { build_by_keys, clear_the_logbook, open_with, saved_hub }

with test_tabs

const seven_blades = "0,514,1029,1543,2057,2571,3086"
const nine_blades = "0,400,800,1200,1600,2000,2400,2800,3200"

// Even hubs of five blades, which earn these marks for their braces.
fn with_braces_marks(marks: [Int]) -> List<Text> {
  marks.map(mark => saved_hub(0, misses: ((100 - mark) * 20 / 3, 0)))
}

fn ten_from(lowest: Int) -> List<Text> { with_braces_marks(List.filled_by(10, i => lowest + i)) }

fn verdict(tab: BrowserTab) -> List<Text> { tab.texts(css(".verdict > *")) }
fn dots(tab: BrowserTab) -> Int { tab.count(css(".plot .flight")) }
fn choices(tab: BrowserTab) -> List<Text> { tab.texts(css(".choices [aria-pressed=true]")) }

// In percent of the chart.
fn place(tab: BrowserTab, selector: Str, names: [Str]) -> List<F64> {
  names.map(name => {
    tab.attribute(css(".plot {selector}"), name)?.replace("%", "").to_float()
      else panic("it has no such place")
  })
}

test "progress appears with the first flight, and goes when the logbook is cleared" {
  tab = open_tab("/")
  expect not tab.is_visible("Your progress")
  build_by_keys(tab)
  expect tab.is_visible("Your progress") and dots(tab) == 1
  expect verdict(tab) == ["Too early to say", "Flown 1 of the 20 that it takes."]
  clear_the_logbook(tab)
  expect not tab.is_visible("Your progress")
}

test "only the flights with the chosen number of blades count" {
  tab = open_with(
    List.filled(19, saved_hub(0)) + List.filled(3, saved_hub(0, blades: seven_blades))
  )
  expect choices(tab) == ["7 blades", "Mark"] and dots(tab) == 3
  expect verdict(tab) == ["Too early to say", "Flown 3 of the 20 that it takes."]
  tab.click("Chart 5 blades")
  expect dots(tab) == 19 and tab.count(css(".median")) == 0
  expect verdict(tab) == ["Too early to say", "Flown 19 of the 20 that it takes."]
  tab.click("Chart 9 blades")
  expect dots(tab) == 0 and tab.is_visible("You have no flights with 9 blades yet.")
}

test "the chart follows the latest flight until a choice is made, and again after a reload" {
  tab = open_with([saved_hub(0, blades: seven_blades)])
  tab.click("5 blades")
  expect choices(tab) == ["7 blades", "Mark"]
  build_by_keys(tab)
  expect choices(tab) == ["5 blades", "Mark"]
  for button in ["Chart 5 blades", "Chart Balance"] { tab.click(button) }
  other = open_tab("/")
  other.click("9 blades")
  player.build_hub(other, [40.0, 80.0, 120.0, 160.0, 200.0, 240.0, 280.0, 320.0])
  expect choices(tab) == ["5 blades", "Balance"]
  tab.reload()
  expect choices(tab) == ["9 blades", "Mark"]
}

test "85 pairs are an improvement, whatever else has flown" {
  nine = [saved_hub(0, blades: nine_blades)]
  (between, others) = each<(List<Text>, List<Text>)>(
    ([], []),
    (with_braces_marks([100, 40, 100, 40, 40]), []),
    (nine, nine),
  )

  tab = open_with(others + ten_from(70) + between + ten_from(75) + others)
  for button in ["Chart 5 blades", "Chart Braces"] { tab.click(button) }
  expect verdict(tab)
    == ["You've improved", "Typically 74.5 in your first ten, and 79.5 in your latest ten."]
  tab.click("Chart Evenness")
  expect verdict(tab)
    == ["No clear change", "Typically 100 in your first ten, and 100 in your latest ten."]
}

test "85 pairs the other way are a slip" {
  tab = open_with(ten_from(75) + ten_from(70))
  tab.click("Chart Braces")
  expect verdict(tab)
    == ["You've slipped", "Typically 79.5 in your first ten, and 74.5 in your latest ten."]
}

test "84 pairs are no clear change" {
  tab = open_with(ten_from(70) + with_braces_marks([74]) + ten_from(75)[1..])
  tab.click("Chart Braces")
  expect verdict(tab)
    == ["No clear change", "Typically 74.5 in your first ten, and 79.5 in your latest ten."]
}

test "each choice charts its own mark" {
  // This hub earns 84, with 80 for evenness, 79 for balance and 100 for its braces.
  tab = open_with([saved_hub(0, blades: "0,820,1440,2160,2880")])
  for (name, floor, depth) in [
    ("Mark", 80, 80.0), ("Evenness", 80, 100.0), ("Balance", 60, 52.5), ("Braces", 80, 0.0),
  ] {
    tab.click("Chart {name}")
    expect tab.name_of(css(".plot"))
      == "{name} with 5 blades: 1 flight, on a scale from {floor} to 100"
    expect place(tab, ".flight", ["cx", "cy"]) == [50.0, depth]
  }
}

test "the dots run from oldest to latest against the scale, and each median crosses its ten" {
  tab = open_with(ten_from(70) + with_braces_marks([60, 100, 80, 80, 80]) + ten_from(75))
  tab.click("Chart Braces")
  expect tab.texts(css(".tick")) == ["60", "70", "80", "90", "100"]
  expect place(tab, ".tick:nth-of-type(2)", ["y"]) == [75.0]
  expect place(tab, ".flight:first-of-type", ["cx", "cy"]) == [2.0, 75.0]
  expect place(tab, ".flight:nth-of-type(11)", ["cx", "cy"]) == [42.0, 100.0]
  expect place(tab, ".flight:last-of-type", ["cx", "cy"]) == [98.0, 40.0]
  ends: List<Str> = ["x1", "x2", "y1", "y2"]
  expect place(tab, ".flight + .median", ends) == [0.0, 40.0, 63.75, 63.75]
  expect place(tab, ".median + .median", ends) == [60.0, 100.0, 51.25, 51.25]
  expect tab.texts(css(".ends b")) == ["74.5", "79.5"] and tab.is_visible("5 between")
}

// A player who slowly gets better at braces, with good days and bad.
fn a_learner(flights: Int) -> BrowserTab {
  marks = List.filled_by(flights, i => 55 + 25 * i / flights + i * i * 7 % 19)
  player.open_with_first_format(with_braces_marks(marks))
}

test "the chart fits a small phone, with one flight or 600" {
  set_time_limit(120s)
  flights = each(1, 600)
  tab = a_learner(flights)
  tab.resize(340, 700)
  tab.click("Chart Braces")
  expect dots(tab) == flights
  for part in ["html", ".choices .segmented:last-child", ".ends"] {
    expect not tab.overflows_horizontally(css(part))
  }

  expect tab.bounding_boxes(css(".tick")).all(box => box.x > 12.0 and box.height >= 12.0)
  expect tab.bounding_box(css(".flight:last-of-type")).width >= 6.0
  if flights == 600 {
    expect tab.bounding_box(css(".median + .median")).width >= 45.0
  }
}
