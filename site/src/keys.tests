import test_tabs { BrowserTab, css }
import ./player { on_the_bench, open_with, place_blades, placed, saved_hub }

with test_tabs

const nine = [40.0, 80.0, 120.0, 160.0, 200.0, 240.0, 280.0, 320.0]

// Five blades are on, and four are set aside. The logbook has two pages.
fn open_with_four_aside() -> BrowserTab {
  tab = open_with(List.filled_by(20, i => saved_hub(i * 100)))
  tab.resize(1280, 900)
  tab.click("9 blades")
  place_blades(tab, nine)
  tab.click("5 blades")
  tab
}

test "down at the logbook, the keys leave the hub alone, and they work again at the table" {
  set_time_limit(120s)
  tab = open_with_four_aside()
  tab.hover("Next page")
  tab.focus("Next page")
  for key in ["right", "n", "backspace", "a"] { tab.press(key) }
  tab.hover(css("h1"))
  tab.click("9 blades")
  expect placed(tab) == nine
  tab.press("right")
  expect player.selected_offset(tab) == 320.3
}

// Scrolls until this many pixels of the round table show at the top of the window.
fn leave_showing(tab: BrowserTab, pixels: F64) {
  tab.hover(css(".stage"))
  box = tab.bounding_box(css(".turntable .table"))
  tab.scroll_by(css(".stage"), 0.0, box.y + box.height - pixels)
}

type Work = adding | spacing | bracing | reading

// The buttons that may have the focus, having been clicked last.
fn buttons_for(work: Work) -> List<Text> {
  match work {
    :adding => ["Add", "Remove", "Nudge clockwise", "5 blades"]
    :spacing => ["9 blades", "Nudge anticlockwise", "Bolt them down"]
    :bracing => ["Nudge clockwise", "Nudge anticlockwise"]
    :reading => ["Tenths"]
  }
}

test "at any step, no key changes the hub until some of the table is in view" {
  set_time_limit(240s)
  tab = open_with_four_aside()
  work = Work.all[each(0..4)]
  match work {
    :adding => for button in ["9 blades", "Remove"] { tab.click(button) }
    :spacing => {}
    :bracing => for button in ["Bolt them down", "Nudge clockwise"] { tab.click(button) }
    :reading => tab.click("Open No. 20")
  }

  (before, kept) = (on_the_bench(tab), tab.stored(:session, "bench"))
  for button in buttons_for(work) {
    tab.focus(button)
    leave_showing(tab, -3.0)
    for key in commands.map(command => command.keys).filter(key => key != "up")
        + ["enter", "space"] {
      tab.press(key)
      expect on_the_bench(tab) == before and tab.stored(:session, "bench") == kept
    }
  }

  if work == :spacing { expect player.selected_offset(tab) == 160.0 }
  leave_showing(tab, 3.0)
  tab.press("right")
  expect on_the_bench(tab) != before
}

test "a focused button takes Enter and Space while the table is in view" {
  set_time_limit(120s)
  tab = open_with_four_aside()
  tab.focus("Nudge clockwise")
  leave_showing(tab, 3.0)
  for key in ["enter", "space"] { tab.press(key) }
  expect player.selected_offset(tab) == 160.6
}
