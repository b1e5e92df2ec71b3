import test_tabs { css, open_blank_tab, open_tab }
import ./player { blade_count, heading, jumbled_nine, on_the_bench, place_blades, placed }

with test_tabs

test "a half-built hub is still on the bench after a reload" {
  tab = open_tab("/")
  tab.click("9 blades")
  place_blades(tab, [40.0, 80.0, 121.5])
  first = heading(tab)
  tab.reload()
  expect blade_count(tab) == 4 and tab.is_visible("5 blades to go.")
  expect heading(tab) == first and player.selected_offset(tab) == 121.5
}

test "a reload changes nothing at any point in building a hub, and never logs it twice" {
  set_time_limit(120s)
  tab = open_tab("/")
  buttons = [
    "Add", "7 blades", "Add", "Nudge clockwise", "Add", "Remove", "5 blades", "Add", "Add",
    "Bolt them down", "Nudge clockwise", "Back", "Bolt them down", "Tighten it", "Nudge clockwise",
    "Back", "Tighten it",
  ]

  for button in buttons {
    tab.click(button)
    before = on_the_bench(tab)
    tab.reload()
    expect on_the_bench(tab) == before and tab.count(css(".hub")) == 0
  }

  tab.click("Tighten it and fly")
  if each(false, true) { tab.click("Skip to the report") }
  tab.reload()
  expect tab.is_visible("4 blades to go.") and tab.count(css(".hub")) == 1
}

test "each tab keeps its own hub" {
  (first, second) = (open_tab("/"), open_tab("/"))
  place_blades(first, [70.0])
  place_blades(second, [100.0, 200.0])
  first.reload()
  expect blade_count(first) == 2 and blade_count(second) == 3 and blade_count(open_tab("/")) == 1
}

test "a half-built hub in the second format comes back" {
  braces = `[{"root":520,"requested":450,"opening":50},{"root":2200,"requested":1400,"opening":50}]`
  build = `{"heading":2626,"blade_count":7,"loose":[3200,400,2800,800,2400],"braces":` + braces
  tab = open_blank_tab()
  tab.store(:session, "bench", `{"build":` + build + `}}`)
  tab.visit("/")
  expect heading(tab) == 262.6
    and placed(tab) == jumbled_nine[..5]
    and tab.is_visible("1 blade to go.")
  for button in ["5 blades", "7 blades"] { tab.click(button) }
  expect placed(tab) == jumbled_nine[..5]
}
