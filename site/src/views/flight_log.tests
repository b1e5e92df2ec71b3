import test_tabs { BrowserTab, css, open_tab }
import ../player { build_by_keys, clear_the_logbook, open_with, saved_hub }

with test_tabs

fn three_flights() -> BrowserTab {
  open_with([
    saved_hub(0, blades: "0,820,1440,2160,2880"),
    saved_hub(900, blades: "0,300,600,1200,1500,1800,2400,2700,3000"),
    saved_hub(2300, misses: (100, 0)),
  ])
}

fn row(tab: BrowserTab, position: Int) -> Text {
  tab.texts(css("tbody tr:nth-child({position}) td")).join(", ")
}

test "the logbook lists each flight's marks, newest first, and the best for each kind of hub" {
  tab = three_flights()
  expect row(tab, 1) == "No. 3, 5, down-left, 100, 92, 85, 94"
  expect row(tab, 2) == "No. 2, 9, right, 33, 100, 100, 66"
  expect row(tab, 3) == "No. 1, 5, up, 80, 79, 100, 84"
  expect player.bearing(tab, "tbody tr:first-child path:last-child") == 158.0
  expect tab.texts(css(".stats dd")) == ["3", "94", "–", "66"]
}

test "the best mark is the highest, and not the first, the latest or the most even" {
  // The five-bladed hubs earn 84, 97 and 94, and only the last has an evenness of 100.
  tab = open_with([
    saved_hub(0, blades: "0,820,1440,2160,2880"),
    saved_hub(0, blades: "0,740,1440,2160,2880"),
    saved_hub(0, blades: "0,514,1029,1543,2057,2571,3086"),
    saved_hub(0, misses: (100, 0)),
  ])

  expect tab.texts(css("tbody td:last-child")) == ["94", "100", "97", "84"]
  expect tab.texts(css(".stats dt, .stats dd")).join(", ")
    == "Hubs flown, 4, Best with 5 blades, 97, Best with 7 blades, 100, Best with 9 blades, –"
}

test "flights can be sorted by their mark" {
  tab = three_flights()
  tab.click("Mark")
  expect tab.texts(css(".hub")) == ["No. 2", "No. 1", "No. 3"]
}

test "clearing the logbook asks first, and then empties the flower too" {
  tab = three_flights()
  tab.click("Clear the logbook")
  tab.press("escape")
  tab.click("Clear the logbook")
  tab.click("Cancel")
  expect tab.count(css(".hub")) == 3 and tab.texts(css(".flower .total")) == ["25"]
  clear_the_logbook(tab)
  tab.reload()
  expect tab.count(css(".hub")) == 0 and tab.texts(css(".flower .total")) == ["0"]
}

test "a flight is logged with the mark that its report gives" {
  tab = open_tab("/")
  build_by_keys(tab)
  expect tab.texts(css("tbody td:last-child")) == tab.texts(css(".overall strong"))
  expect tab.count(css(".hub")) == 1
}

test "a press anywhere on a row opens it and shows the workshop, on any page and any screen" {
  set_time_limit(120s)
  tab = open_with(List.filled_by(12, i => saved_hub(i * 100)))
  tab.resize(each(1280, 340), 700)
  tab.click("Page 2")
  for (position, number) in [(1, 2), (2, 1), (2, 1)] {
    target = css("tbody tr:nth-child({position})")
    box = tab.bounding_box(target)
    tab.point_at(target, box.width - 10.0, box.height - 10.0)
    tab.pointer_down()
    tab.pointer_up()
    expect tab.texts(css(".old-flight b, .hub[aria-current]")) == List.filled(2, "No. {number}")
    expect player.heading(tab) == F64(10 * (number - 1))
    expect 0.0 <= tab.bounding_box(css(".workshop")).y <= 20.0
    expect not tab.overflows_horizontally(css("html"))
  }
}
