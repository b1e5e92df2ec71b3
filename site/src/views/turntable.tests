import test_tabs { BrowserTab, css, open_blank_tab }
import ../player { blade_count, heading, place_blades, placed }

with test_tabs

const even = [72.0, 144.0, 216.0, 288.0]

fn open_phone() -> BrowserTab {
  tab = open_blank_tab()
  tab.add_touch_screen()
  tab.resize(375, 553)
  tab.visit("/")
  tab
}

// Where a point of the table's drawing is, in pixels from the stage's top left corner.
fn on_stage(tab: BrowserTab, degrees: F64, radius: F64) -> (F64, F64) {
  stage = tab.bounding_box(css(".stage"))
  pixels = radius * tab.bounding_box(css(".turntable")).width / 680.0
  radians = degrees.to_radians()
  (stage.width / 2.0 + pixels * radians.sin(), stage.height / 2.0 - pixels * radians.cos())
}

// Returns whether the page scrolled.
fn swipe_up(tab: BrowserTab, from: (F64, F64)) -> Bool {
  top = tab.bounding_box(css(".workshop")).y
  tab.finger_down(css(".stage"), from.0, from.1)
  tab.finger_move(css(".stage"), from.0, from.1 - 100.0)
  tab.finger_up()
  tab.bounding_box(css(".workshop")).y < top - 50.0
}

test "a swipe from the corner beside the table scrolls the page, and the blades stay even" {
  tab = open_phone()
  place_blades(tab, even)
  has_scrolled = swipe_up(tab, on_stage(tab, 225.0, 400.0))
  expect placed(tab) == even and has_scrolled
}
