import test_tabs { BrowserTab, css, open_tab }
import ../player { build_by_keys, clear_the_logbook, open_with, saved_hub }

with test_tabs

// Its gaps are 76°, 70°, 69°, 72° and 73°. From a heading of 322°, they face 0°, 73°, 142.5°, 213°
// and 285.5°. Its braces face 354° and 197°.
fn uneven_hub() -> Text {
  saved_hub(3220, blades: "0,760,1460,2150,2870", misses: (40, -100))
}

fn figures(tab: BrowserTab) -> Text { tab.texts(css(".petal .figure")).join(" ") }

fn petal_length(tab: BrowserTab, name: Str) -> Text? {
  tab.attribute(css(".petal.{name} .length"), "transform")
}

fn dot_at(tab: BrowserTab, selector: Str) -> (Int, Int) {
  x = tab.attribute(css(selector), "cx")?.to_float() else panic("it has no cx")
  y = tab.attribute(css(selector), "cy")?.to_float() else panic("it has no cy")
  (x.round().to_int_clamped(), y.round().to_int_clamped())
}

test "the flower is blank until a hub has flown" {
  tab = open_tab("/")
  expect figures(tab) == "? ? ? ? ? ? ? ?"
  expect tab.is_visible("Fly your first hub, and the flower will start to open.")
  build_by_keys(tab)
  expect tab.texts(css(".flower .total")) == ["7"] and tab.count(css(".dot")) == 7
}

test "each petal shows the angles that faced its way, clockwise from the top" {
  tab = open_with([uneven_hub()])
  expect figures(tab) == "+4.0° ? −2.0° −3.0° −10.0° 0.0° +1.0° ?"
  expect tab.name_of(css(".petal.up")) == "Facing up: +4.0°, from 2 angles"
  expect tab.texts(css(".petal .count")).join(", ")
    == "2 angles, 0 angles, 1 angle, 1 angle, 1 angle, 1 angle, 1 angle, 0 angles"
  expect tab.texts(css(".petal.untested .figure")) == ["?", "?"]
  tab.click("Blades only")
  expect figures(tab) == "+4.0° ? −2.0° −3.0° ? 0.0° +1.0° ?"
  tab.click("Braces only")
  expect figures(tab) == "+4.0° ? ? ? −10.0° ? ? ?"
}

test "a stretched petal passes the ring, and a squeezed one falls short of it" {
  tab = open_with([uneven_hub()])
  expect tab.attribute(css(".true-ring"), "r") == "172"
  expect petal_length(tab, "down_left") == "scale(1.720)"
  expect petal_length(tab, "up.stretched") == "scale(2.160)"
  expect petal_length(tab, "right.squeezed") == "scale(1.500)"
  expect petal_length(tab, "down.squeezed") == "scale(0.840)"
  expect tab.attribute(css(".petal.right > g"), "transform") == "rotate(90.0)"
  expect tab.attribute(css(".petal.right .figure"), "x") == "304"
  expect tab.attribute(css(".petal.up .figure"), "y") == "-304"
}

test "a dot lies in its angle's direction, as far out as its error" {
  // The first gap faces straight up, and is 4° too wide.
  tab = open_with([uneven_hub()])
  expect tab.attribute(css(".true-ring + .dot"), "cx") == "0"
  expect tab.attribute(css(".true-ring + .dot"), "cy") == "-216"
}

test "the dots are the latest 200 angles, though the petals count them all" {
  // Of these 210 angles, the 11th is the second hub's fourth gap, which faces down and is 4° too
  // narrow. The last is a brace that faces left, and is 2° too wide.
  second = saved_hub(2900, blades: "0,720,1440,2160,2840")
  latest = saved_hub(290, misses: (0, 20))
  tab = open_with([saved_hub(0), second] + List.filled(27, saved_hub(0)) + [latest])
  expect tab.texts(css(".flower .total")) == ["210"] and tab.count(css(".dot")) == 200
  expect dot_at(tab, ".true-ring + .dot") == (0, 128)
  expect dot_at(tab, ".dot:nth-last-of-type(2)") == (-194, 0)
}

test "leanings are named once there's enough to go on" {
  tab = open_with(List.filled(6, uneven_hub()))
  tab.click("Blades only")
  expect tab.texts(css(".findings strong"))
    == ["Leaning wide, but it may be luck", "No clear habit", "No clear habit"]
  expect tab.texts(css(".findings li p")) == [
    "Typically +4.0°, with 6 too wide and 0 too narrow.",
    "Typically −1.5°, with 0 too wide and 6 too narrow.",
    "Typically −0.5°, with 6 too wide and 6 too narrow.",
  ]

  for i in 3..6 { tab.store_file("flights/{i}", none) }
  player.save_flights(tab, List.filled(3, saved_hub(3220, blades: "0,760,1460,2150,2860")))
  expect tab.texts(css(".findings strong"))
    == ["Too early to say", "Leaning narrow, but it may be luck", "No clear habit"]
  expect tab.is_visible("Measured 3 of the 6 that it takes.")
}

test "whichever angles are shown, six that are all too wide are a leaning, and nine are a habit" {
  (early, leaning, habit) =
    ("Too early to say", "Leaning wide, but it may be luck", "You stretch these")
  (hubs, expected) = each(
    (2, [leaning, early, early]),
    (3, [habit, early, leaning]),
    (5, [habit, early, habit]),
    (6, [habit, leaning, habit]),
    (8, [habit, leaning, habit]),
    (9, [habit, habit, habit]),
  )

  // One of this hub's gaps and both of its braces are near upright, and all three are too wide.
  tab = open_with(
    List.filled(hubs, saved_hub(3220, blades: "0,760,1460,2150,2870", misses: (40, 4)))
  )
  for i, source in ["All angles", "Blades only", "Braces only"] {
    tab.click(source)
    expect tab.texts(css(".findings li:first-child strong")) == [expected[i]]

    // A leaning isn't drawn as a habit is.
    expect tab.attribute(css(".findings li:first-child"), "class")?.contains("stretches")
      == (expected[i] == habit)
  }
}

test "turning a finished hub leaves the flower as it was" {
  tab = open_tab("/")
  build_by_keys(tab)
  before = figures(tab)
  for _ in 0..10 { tab.press("shift+right") }
  expect figures(tab) == before
}

test "every petal counts toward its own family, under that family's name" {
  // These hubs' braces face each of the eight directions once. The upright ones are 2° too wide,
  // the diagonal ones are 4° too narrow, and the level ones are exact.
  round: List<Text> = [
    saved_hub(3300, misses: (20, -40)),
    saved_hub(1500, misses: (20, -40)),
    saved_hub(600, misses: (0, -40)),
    saved_hub(2400, misses: (0, -40)),
  ]

  tab = open_with(round + round + round + round + round)
  tab.click("Braces only")
  expect figures(tab) == "+2.0° −4.0° 0.0° −4.0° +2.0° −4.0° 0.0° −4.0°"
  expect tab.texts(css(".findings li div > *")) == [
    "Angles near upright",
    "You stretch these",
    "Typically +2.0°, with 10 too wide and 0 too narrow.",
    "Angles near a diagonal",
    "You squeeze these",
    "Typically −4.0°, with 0 too wide and 20 too narrow.",
    "Angles near level",
    "No clear habit",
    "Typically 0.0°, with 0 too wide and 0 too narrow.",
  ]

  expect tab.texts(css("li.stretches h3")) == ["Angles near upright"]
  expect tab.texts(css("li.squeezes h3")) == ["Angles near a diagonal"]

  // Each finding's little flower fills in the petals that it's about, clockwise from the top.
  filled = [1, 2, 3].map(row => {
    [1, 2, 3, 4, 5, 6, 7, 8].filter(petal => {
      tab.count(css(".findings li:nth-child({row}) .member:nth-child({petal})")) == 1
    })
  })

  expect filled == [[1, 5], [2, 4, 6, 8], [3, 7]]
  expect tab.attribute(css("li.stretches path:first-child"), "d") == wedge(-170, 340, 23.0)
}

test "flawless hubs of seven blades show no habit" {
  // The two gaps of 51.5° both face near level, and they're as even as those of 51.4°.
  tab = open_with(List.filled(3, saved_hub(0, blades: "0,514,1029,1543,2057,2571,3086")))
  expect tab.texts(css(".findings strong"))
    == ["Too early to say", "No clear habit", "No clear habit"]
  expect tab.count(css(".petal.stretched")) == 0
}

// In these forty hubs, one brace faces up-right and the other down-left.
fn a_habit_cured() -> BrowserTab {
  open_with(
    List.filled(20, saved_hub(0, misses: (40, 40)))
      + List.filled(20, saved_hub(0, misses: (10, -10)))
  )
}

fn total(tab: BrowserTab) -> Text { tab.texts(css(".flower .total")).join("") }
fn second_grades(tab: BrowserTab) -> List<Text> { tab.texts(css(".second-grade")) }

fn diagonals(tab: BrowserTab) -> List<Text> {
  tab.texts(css(".findings li:nth-child(2) :is(strong, p)"))
}

test "a habit that's been cured is still in all the hubs, but not in the latest 20" {
  tab = a_habit_cured()
  tab.click("Braces only")
  expect total(tab) == "80" and tab.count(css(".earlier, .key")) == 0
  expect diagonals(tab) == [
    "You stretch these",
    "Typically +2.5°, with 60 too wide and 20 too narrow.",
    "Lately: No clear habit",
  ]

  tab.click("Latest 20")
  expect total(tab) == "40" and tab.count(css(".dot")) == 40
  expect figures(tab) == "? +1.0° ? ? ? −1.0° ? ?"
  expect diagonals(tab) == [
    "No clear habit",
    "Typically 0.0°, with 20 too wide and 20 too narrow.",
    "Before: You stretch these",
  ]

  expect tab.count(css(".flower .earlier")) == 2
  expect tab.attribute(css(".earlier.up_right"), "transform") == "rotate(45.0) scale(2.160)"
  expect tab.attribute(css(".earlier.down_left"), "transform") == "rotate(225.0) scale(2.160)"
  expect tab.name_of(css(".earlier.up_right")) == "Before, facing up-right: +4.0°, from 20 angles"
  expect tab.is_visible("Purple outlines are the 20 flights before these.")
}

test "the outlines and the second grades follow the choice of angles to show" {
  tab = a_habit_cured()
  tab.click("Latest 20")
  tab.click("Blades only")
  expect total(tab) == "100" and tab.count(css(".flower .earlier")) == 5
  expect tab.attribute(css(".earlier.up_right"), "transform") == "rotate(45.0) scale(1.720)"
  expect second_grades(tab) == List.filled(3, "Before: No clear habit")
  tab.click("All hubs")
  expect second_grades(tab) == List.filled(3, "Lately: No clear habit")
  tab.click("Braces only")
  expect second_grades(tab)
    == ["Lately: Too early to say", "Lately: No clear habit", "Lately: Too early to say"]
}

test "the 21st flight brings the choice, and leaves only the first out of the latest 20" {
  // Only the first hub's braces miss.
  tab = open_with([saved_hub(0, misses: (30, 30))] + List.filled(19, saved_hub(0)))
  expect not tab.is_visible("Latest 20") and second_grades(tab).is_empty()
  build_by_keys(tab)
  expect tab.attribute("All hubs", "aria-pressed") == "true" and total(tab) == "147"
  tab.click("Latest 20")
  expect total(tab) == "140" and second_grades(tab) == List.filled(3, "Before: Too early to say")
  tab.click("Braces only")
  expect tab.name_of(css(".earlier.up_right")) == "Before, facing up-right: +3.0°, from 1 angle"
}

test "the latest 20 are counted in flights, whatever their blades" {
  nine = saved_hub(0, blades: "0,400,800,1200,1600,2000,2400,2800,3200")
  tab = open_with(List.filled(3, saved_hub(0)) + List.filled(19, nine))
  tab.click("Latest 20")
  expect total(tab) == "216" and tab.count(css(".dot")) == 200
}

test "the flower starts on all hubs again after a reload, or once the logbook has been cleared" {
  hubs = List.filled(21, saved_hub(0))
  tab = open_with(hubs)
  tab.click("Latest 20")
  if each(false, true) {
    tab.reload()
  } else {
    clear_the_logbook(tab)
    expect not tab.is_visible("Latest 20") and tab.count(css(".key, .second-grade")) == 0
    player.save_flights(tab, hubs)
  }

  expect tab.attribute("All hubs", "aria-pressed") == "true" and total(tab) == "147"
}
