// What's in view as each step opens.
import test_tabs { BrowserTab, css, open_blank_tab, wait }
import ../player { build_hub }

with test_tabs

const even = [72.0, 144.0, 216.0, 288.0]

data Screen { tab: BrowserTab, width: Int, height: Int }

fn open_screen(width: Int, height: Int) -> Screen {
  tab = open_blank_tab()
  tab.add_touch_screen()
  tab.resize(width, height)
  tab.visit("/")
  tab.set_frame_rate(4)
  Screen { tab, width, height }
}

// Those of these that aren't wholly in the window. A page scrolls by whole pixels.
fn Screen.cut_off(self, selectors: [Str]) -> List<Text> {
  var cut = List<Text>()
  for selector in selectors {
    box = @tab.bounding_box(css(selector))
    fits_across = box.x >= -0.5 and box.x + box.width <= F64(@width) + 0.5
    fits_down = box.y >= -0.5 and box.y + box.height <= F64(@height) + 0.5
    if not (fits_across and fits_down) { cut.push("{selector} at {@width} × {@height}") }
  }

  cut
}

test "a phone that's held sideways shows the whole table, and the whole sky at takeoff" {
  set_time_limit(120s)
  (width, height) = each((844, 340), (915, 360))
  screen = open_screen(width, height)
  expect screen.cut_off([".turntable"]) == []
  build_hub(screen.tab, even)
  expect screen.cut_off([".sky"]) == []
}
