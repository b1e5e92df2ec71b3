import test_tabs { BrowserTab, css }
import ./player { Work, jumbled_nine, on_the_bench, open_with, placed, saved_hub, set_four_aside }

with test_tabs

// The logbook has two pages, so the table can be scrolled out of sight. Four blades are set aside.
fn open_long_page() -> BrowserTab {
  tab = open_with(List.filled_by(20, i => saved_hub(i * 100)))
  tab.resize(1280, 900)
  set_four_aside(tab)
  tab
}

test "down at the logbook, the keys leave the hub alone, and they work again at the table" {
  set_time_limit(120s)
  tab = open_long_page()
  tab.hover("Next page")
  tab.focus("Next page")
  for key in ["right", "n", "backspace", "a"] { tab.press(key) }
  tab.hover(css("h1"))
  tab.click("9 blades")
  expect placed(tab) == jumbled_nine
  tab.press("right")
  expect player.selected_offset(tab) == 160.3
}

// Scrolls until this many pixels of the round table show at the top of the window.
fn leave_showing(tab: BrowserTab, pixels: F64) {
  tab.hover(css(".stage"))
  box = tab.bounding_box(css(".turntable .table"))
  tab.scroll_by(css(".stage"), 0.0, box.y + box.height - pixels)
}

// The buttons that may have the focus, having been clicked last.
fn buttons_for(work: Work) -> List<Text> {
  match work {
    :adding => ["Add", "Remove", "Nudge clockwise", "5 blades"]
    :spacing => ["9 blades", "Nudge anticlockwise", "Bolt them down"]
    :bracing => ["Nudge clockwise", "Nudge anticlockwise"]
    :reading => ["Tenths"]
  }
}

test "at any step, no key changes the hub until some of the table is in view" {
  set_time_limit(240s)
  tab = open_long_page()
  work = Work.all[each(0..4)]
  match work {
    :adding => for button in ["9 blades", "Remove"] { tab.click(button) }
    :spacing => {}
    :bracing => for button in ["Bolt them down", "Nudge clockwise"] { tab.click(button) }
    :reading => tab.click("Open No. 20")
  }

  (before, kept) = (on_the_bench(tab), tab.stored(:session, "bench"))
  for button in buttons_for(work) {
    tab.focus(button)
    leave_showing(tab, -3.0)
    for key in commands.map(command => command.keys).filter(key => key != "up")
        + ["enter", "space"] {
      tab.press(key)
      expect on_the_bench(tab) == before and tab.stored(:session, "bench") == kept
    }
  }

  if work == :spacing { expect player.selected_offset(tab) == 80.0 }
  leave_showing(tab, 3.0)
  tab.press("right")
  expect on_the_bench(tab) != before
}

test "a focused button takes Enter and Space while the table is in view" {
  set_time_limit(120s)
  tab = open_long_page()
  tab.focus("Nudge clockwise")
  leave_showing(tab, 3.0)
  for key in ["enter", "space"] { tab.press(key) }
  expect player.selected_offset(tab) == 80.6
}
