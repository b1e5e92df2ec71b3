// Copies of a half-built hub.
import test_tabs { BrowserTab, css, open_blank_tab, open_tab }
import ./player { blade_count, build_hub, open_brace, place_blades, requested }

with test_tabs

const even = [72.0, 144.0, 216.0, 288.0]

fn hubs_flown(tab: BrowserTab) -> Text { tab.texts(css(".stats dd")).first() else "0" }
fn has_new_hub(tab: BrowserTab) -> Bool { blade_count(tab) == 1 and tab.is_visible("Add") }

fn open_second_brace(tab: BrowserTab) {
  place_blades(tab, even)
  for button in ["Bolt them down", "Tighten it"] {
    tab.click(button)
    open_brace(tab, requested(tab))
  }
}

// A copy of a tab starts with what the first one's session held.
fn open_with_bench(kept: Text?) -> BrowserTab {
  tab = open_blank_tab()
  tab.store(:session, "bench", kept)
  tab.visit("/")
  tab
}

test "a copy of a tab gets a new hub when the first one flies, and that one counts" {
  set_time_limit(120s)
  first = open_tab("/")
  open_second_brace(first)
  second = open_with_bench(first.stored(:session, "bench"))
  expect second.is_enabled("Tighten it and fly")
  first.click("Tighten it and fly")
  expect has_new_hub(second) and [hubs_flown(first), hubs_flown(second)] == ["1", "1"]
  build_hub(second, even)
  expect [hubs_flown(first), hubs_flown(second)] == ["2", "2"]
}
