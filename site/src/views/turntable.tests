import test_tabs { BrowserTab, css }
import ../player { Work, even, heading, on_the_bench, open_touch_screen, place_blades, placed }

with test_tabs

fn open_phone() -> BrowserTab { open_touch_screen(375, 553) }

// Where a point of the table's drawing is, in pixels from the stage's top left corner.
fn on_stage(tab: BrowserTab, degrees: F64, radius: F64) -> (F64, F64) {
  stage = tab.bounding_box(css(".stage"))
  pixels = radius * tab.bounding_box(css(".turntable")).width / 680.0
  radians = degrees.to_radians()
  (stage.width / 2.0 + pixels * radians.sin(), stage.height / 2.0 - pixels * radians.cos())
}

// Returns whether the page scrolled.
fn swipe_up(tab: BrowserTab, from: (F64, F64)) -> Bool {
  top = tab.bounding_box(css(".workshop")).y
  tab.finger_down(css(".stage"), from.0, from.1)
  tab.finger_move(css(".stage"), from.0, from.1 - 100.0)
  tab.finger_up()
  tab.bounding_box(css(".workshop")).y < top - 50.0
}

test "a swipe from the corner beside the table scrolls the page, and the blades stay even" {
  tab = open_phone()
  place_blades(tab, even)
  has_scrolled = swipe_up(tab, on_stage(tab, 225.0, 400.0))
  expect placed(tab) == even and has_scrolled
}

// The table's radius is 326. These are all round its rim, and then further into each corner.
fn points_outside() -> List<(F64, F64)> {
  rim = List.filled_by(12, i => (7.0 + 30.0 * F64(i), 334.0))
  rim + List.filled_by(4, i => (45.0 + 90.0 * F64(i), 430.0))
}

fn open_phone_at(work: Work) -> BrowserTab {
  tab = open_phone()
  place_blades(tab, if work == :adding { even[..3] } else { even[..] })
  if work == :bracing { tab.click("Bolt them down") }
  if work == :reading {
    player.finish_hub(tab)
    tab.click("Skip to the report")
  }

  tab
}

// The parts, and which blade is picked or would be added.
fn on_the_table(tab: BrowserTab) -> ((List<Text>, List<F64>), List<Int>) {
  picked = List.filled_by(5, i => tab.count(css(".blade.selected:nth-of-type({i + 1})")))
  (on_the_bench(tab), picked + [tab.count(css(".ghost-blade"))])
}

test "at any step, nothing that starts outside the round table changes what's on it" {
  set_time_limit(240s)
  tab = open_phone_at(Work.all[each(0..4)])
  before = on_the_table(tab)
  for (degrees, radius) in points_outside() {
    (x, y) = on_stage(tab, degrees, radius)
    tab.point_at(css(".stage"), x, y)
    expect on_the_table(tab) == before

    // The mouse drags in onto the table.
    tab.pointer_down()
    player.point(tab, degrees + 20.0)
    tab.pointer_up()
    tab.point_at(css(".stage"), x, y)
    tab.finger_down(css(".stage"), x, y)
    tab.finger_up()
    expect on_the_table(tab) == before

    top = tab.bounding_box(css(".workshop")).y
    expect swipe_up(tab, (x, y)) and on_the_table(tab) == before
    tab.scroll_by(css(".controls"), 0.0, tab.bounding_box(css(".workshop")).y - top)
  }
}

test "a drag that starts just inside the rim may stray off the table, and doesn't scroll" {
  tab = open_phone()
  place_blades(tab, even)
  (first, top) = (heading(tab), tab.bounding_box(css(".workshop")).y)
  (start, end) = (on_stage(tab, first + 72.0, 322.0), on_stage(tab, first + 80.0, 360.0))
  if each(false, true) {
    tab.finger_down(css(".stage"), start.0, start.1)
    tab.finger_move(css(".stage"), end.0, end.1)
    tab.finger_up()
  } else {
    tab.point_at(css(".stage"), start.0, start.1)
    tab.pointer_down()
    tab.point_at(css(".stage"), end.0, end.1)
    tab.pointer_up()
  }

  expect placed(tab) == [80.0, 144.0, 216.0, 288.0] and tab.bounding_box(css(".workshop")).y == top
}
