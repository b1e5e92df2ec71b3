import test_tabs { BrowserTab, css, open_tab, wait }
import ../player {
  blade_count, clear_the_logbook, even, heading, hubs_flown, jumbled_nine, on_the_bench,
  place_blades, placed, set_four_aside,
}

with test_tabs

// No. 3 has the lowest mark of these twelve, and its red blade points right.
fn open_with_twelve() -> BrowserTab {
  var hubs = List.filled_by(12, i => player.saved_hub(i * 10))
  hubs[2] = player.saved_hub(900, blades: "0,700,1460,2140,2910")
  player.open_with(hubs)
}

fn old_number(tab: BrowserTab) -> Text { tab.texts(css(".old-flight b")).join("") }

// The flower, the chart and the logbook.
fn below_the_workshop(tab: BrowserTab) -> List<Text> { tab.texts(css(".sheet:not(.workshop)")) }

test "an old flight can be turned and flown again, and opens as it was built each time" {
  tab = open_with_twelve()
  tab.click("Mark")
  (before, saved) = (below_the_workshop(tab), tab.stored_file("flights/2"))
  tab.press_in(css("tbody tr:first-child button"), each("enter", "space"))
  expect old_number(tab) == "No. 3" and heading(tab) == 90.0
  expect tab.texts(css(".score h3")).first() == "Evenness 82"
  expect tab.is_visible("70.0° + 76.0° + 68.0° + 77.0° + 69.0° = 360.0°")
  expect tab.is_focused(css(".prompt h2")) and not tab.is_visible("Build another hub")
  player.drag(tab, 20.0, 65.0)
  for button in ["Fly it again", "Skip to the report"] { tab.click(button) }
  expect old_number(tab) == "No. 3" and heading(tab) == 135.0 and hubs_flown(tab) == "12"
  for button in ["Back to the bench", "Open No. 3"] { tab.click(button) }
  expect heading(tab) == 90.0
  tab.press("right")
  tab.click("Open No. 3")
  expect heading(tab) == 90.0 and tab.is_focused(css(".prompt h2"))
  expect below_the_workshop(tab) == before and tab.stored_file("flights/2") == saved
}

test "looking back leaves the bench as it was, with its blades that are set aside" {
  set_time_limit(120s)
  tab = open_with_twelve()
  set_four_aside(tab)
  first = heading(tab)
  tab.click("Open No. 3")
  for key in ["a", "right", "n", "backspace"] { tab.press(key) }
  player.drag(tab, 20.0, 65.0)
  tab.click("Open No. 7")
  if each(false, true) { tab.reload() } else { tab.click("Back to the bench") }
  expect player.selected_offset(tab) == 80.0
  tab.click("9 blades")
  expect placed(tab) == jumbled_nine and heading(tab) == first
}

test "a brace that was out is still out after looking back, even through a reload" {
  set_time_limit(120s)
  tab = open_with_twelve()
  tab.click("9 blades")
  place_blades(tab, jumbled_nine)
  tab.click("Bolt them down")
  player.open_brace(tab, 50.0)
  before = on_the_bench(tab)
  tab.click("Open No. 3")
  tab.press("right")
  if each(false, true) { tab.reload() } else { tab.click("Back to the bench") }
  expect on_the_bench(tab) == before and player.brace_opening(tab) == 50.0
  expect tab.has_text(css(".prompt"), "Brace 1 of 2") and old_number(tab) == ""
}

test "a double click on the way back doesn't press the bench's button too" {
  tab = open_with_twelve()
  tab.resize(1280, 1000)
  place_blades(tab, even)
  tab.click("Open No. 3")

  // With the top of the page in view, the one button takes the other's place.
  tab.hover(css("h1"))
  back = tab.bounding_box("Back to the bench")
  tab.double_click("Back to the bench")
  expect tab.bounding_box("Bolt them down").overlaps(back) and blade_count(tab) == 5
}

test "a hub with no blades added comes back too" {
  tab = open_with_twelve()
  tab.click("7 blades")
  before = on_the_bench(tab)
  for button in ["Open No. 3", "Fly it again", "Open No. 4", "Back to the bench"] {
    tab.click(button)
  }

  expect on_the_bench(tab) == before and tab.is_visible("6 blades to go.")
}

test "opening a row ends a new hub's flight, and going back deals the next hub" {
  set_time_limit(120s)
  tab = open_with_twelve()
  tab.set_frame_rate(10)
  player.build_hub(tab, even)
  wait(4s)
  tab.click("Open No. 5")
  wait(15s)
  expect old_number(tab) == "No. 5" and heading(tab) == 4.0 and tab.count(css(".landing")) == 0
  expect hubs_flown(tab) == "13"
  if each(false, true) { tab.reload() } else { tab.click("Back to the bench") }
  expect blade_count(tab) == 1 and tab.is_visible("4 blades to go.") and hubs_flown(tab) == "13"
}

test "an old report gives hoops only from flying that hub again" {
  set_time_limit(120s)
  tab = open_with_twelve()
  tab.set_frame_rate(10)
  player.build_hub(tab, even)
  wait(15s)
  expect tab.count(css(".landing")) == 1 and old_number(tab) == ""
  tab.click("Open No. 5")
  expect tab.count(css(".landing")) == 0
  tab.click("Fly it again")
  wait(15s)
  expect tab.texts(css(".landing")) == ["You landed with 3 hoops cleared."]
  expect old_number(tab) == "No. 5"
  tab.click("Open No. 6")
  expect tab.count(css(".landing")) == 0 and old_number(tab) == "No. 6"
  tab.click("Back to the bench")
  expect blade_count(tab) == 1
  player.build_by_keys(tab)
  expect old_number(tab) == "" and tab.is_visible("Build another hub")
}

test "clearing the logbook, in any tab, closes an old flight and brings the bench back" {
  set_time_limit(120s)
  tab = open_with_twelve()
  tab.set_frame_rate(2)
  place_blades(tab, each<List<F64>>([], [70.0, 150.0]))
  before = on_the_bench(tab)
  tab.click("Open No. 3")
  if each(false, true) { tab.click("Fly it again") }
  clear_the_logbook(if each(false, true) { tab } else { open_tab("/") })
  expect on_the_bench(tab) == before and not tab.is_visible("Your progress")
  wait(15s)
  expect on_the_bench(tab) == before
}

test "a bare hub comes back from clearing a logbook that has the first format's list" {
  set_time_limit(120s)
  tab = player.open_with_first_format([player.saved_hub(0)])
  player.save_flights(tab, [player.saved_hub(900)])
  before = on_the_bench(tab)
  tab.click(each("Open No. 1", "Open No. 2"))
  clear_the_logbook(if each(false, true) { tab } else { open_tab("/") })
  expect on_the_bench(tab) == before
  wait(2s)
  expect on_the_bench(tab) == before
}

test "an old flight closes if another tab has cleared the logbook and flown again" {
  tab = open_with_twelve()
  tab.click("Open No. 3")
  for i in 1..12 { tab.store_file("flights/{i}", none) }
  player.save_flights(tab, [player.saved_hub(1800)])
  wait(2s)
  expect old_number(tab) == "" and hubs_flown(tab) == "1" and blade_count(tab) == 1
}

test "clearing deals the next hub if the old flight was opened from a new hub's report" {
  tab = open_with_twelve()
  player.build_by_keys(tab)
  tab.click("Open No. 13")
  clear_the_logbook(tab)
  expect blade_count(tab) == 1 and tab.is_visible("4 blades to go.")
}

test "an old flight stays open while another tab flies, and a bare hub is dealt again behind it" {
  // Only down-left is untested, and both tabs are dealt it.
  tab = player.open_with([0, 450, 900, 1350, 1800, 2700, 3150].map(at => player.saved_hub(at)))
  dealt = heading(tab)
  tab.click("Open No. 3")
  player.build_by_keys(open_tab("/"))
  expect old_number(tab) == "No. 3" and heading(tab) == 90.0 and hubs_flown(tab) == "8"
  tab.click("Back to the bench")
  expect heading(tab) != dealt and blade_count(tab) == 1
}

test "an old flight's number follows its row, and it closes if another flight takes its place" {
  tab = player.open_with([player.saved_hub(900)])
  tab.click("Open No. 1")

  // Another tab saved this at the same moment, and it's listed first.
  tab.store_file("flights/tied", `{"number":1,"hub":` + player.saved_hub(0) + `}`)
  expect old_number(tab) == "No. 2" and heading(tab) == 90.0
  player.save_flights(tab, [player.saved_hub(1800)])
  expect old_number(tab) == "" and hubs_flown(tab) == "2" and blade_count(tab) == 1
}
