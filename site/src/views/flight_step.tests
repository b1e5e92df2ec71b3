import test_tabs { BrowserTab, css, open_tab, wait }
import ../player { build_hub, even }

with test_tabs

fn flying(offsets: [F64]) -> BrowserTab {
  tab = open_tab("/")
  tab.set_frame_rate(10)
  tab.click("{offsets.size + 1} blades")
  build_hub(tab, offsets)
  tab
}

// The second number of a transform that begins "translate(X Y)".
fn y_of(tab: BrowserTab, selector: Str) -> F64 {
  transform = tab.attribute(css(selector), "transform") else panic("it has no transform")
  (translation, _) = transform.cut(')')
  translation.cut(' ').1?.to_float() else panic("it isn't a translation")
}

// How far a part moves up and down in a second of level flight.
fn sway(tab: BrowserTab, selector: Str) -> F64 {
  wait(4s)
  var seen = List<F64>()
  for _ in 0..10 {
    wait(100ms)
    seen.push(y_of(tab, selector))
  }

  seen.sort_with((a, b) => a < b)
  seen[9] - seen[0]
}

test "an even hub flies level" {
  set_time_limit(120s)
  tab = flying(even)
  expect sway(tab, ".craft") < 0.1 and sway(tab, ".judder") == 0.0
  expect tab.count(css(".loose-bolt")) == 0
}

test "a hub that's 87 g out wobbles by 46 each way" {
  set_time_limit(120s)
  tab = flying([82.0, 144.0, 216.0, 288.0])
  expect 85.0 < sway(tab, ".craft") < 92.0 and tab.is_visible("“It's m-m-meant to do that!”")

  // At five seconds it's halfway down a swing, where its nose dips furthest.
  tilt = tab.attribute(css(".craft"), "transform")?.cut_text("rotate(").1?.replace(")", "")
  expect 10.0 < (tilt?.to_float() else 0.0) < 14.0
}

test "the rotor that spins is the one that was built" {
  set_time_limit(120s)
  tab = flying([40.0, 144.0, 216.0, 288.0])
  blades = [1, 2, 3, 4, 5].map(n => player.bearing(tab, ".craft .blade:nth-child({n})"))
  expect blades == [0.0, 40.0, 144.0, 216.0, 288.0] and tab.is_visible("“Hold on to the duck!”")

  // It turns 1.1 times a second.
  wait(1s)
  before = player.bearing(tab, ".craft .rotor")
  wait(1s)
  expect (player.bearing(tab, ".craft .rotor") - before).is_near(396.0, 1.0)
}

test "a hub whose errors cancel only rattles" {
  set_time_limit(120s)
  tab = flying([30.0, 60.0, 120.0, 150.0, 180.0, 240.0, 270.0, 300.0])
  expect sway(tab, ".craft") < 0.1 and sway(tab, ".judder") > 8.0
  expect tab.count(css(".loose-bolt")) > 0
}

test "the keys steer through every hoop, and the report follows the landing" {
  set_time_limit(120s)
  tab = flying(even)
  wait(3600ms)
  expect tab.is_visible("1 of 6 hoops")
  expect y_of(tab, ".hoop.cleared.far-side").is_near(y_of(tab, ".craft"), 1.0)
  for keys in ["up", "down down", "up", "up up", "down down"] {
    for key in keys.split(' ') { tab.press(key) }
    wait(1615ms)
  }

  expect tab.is_visible("6 of 6 hoops")
  wait(3s)
  expect tab.is_visible("You landed with 6 hoops cleared.")
    and tab.is_visible("Who needs a protractor?")
}

test "the craft flies to the pointer's height" {
  set_time_limit(120s)
  tab = flying(even)
  tab.point_at(css(".sky"), 400.0, 250.0)
  wait(4s)
  expect y_of(tab, ".craft").is_near(250.0, 2.0) and tab.count(css(".tally .missed")) == 1
}

test "the sky's whole height shows in any shape of window, so the craft goes where it's aimed" {
  set_time_limit(120s)
  tab = flying(even)
  (width, height) = each((800, 260), (830, 330), (340, 700), (1920, 500))
  tab.resize(width, height)
  (frame, picture) = (tab.bounding_box(css(".sky")), tab.bounding_box(css(".sky > rect")))
  expect picture.y.is_near(frame.y, 0.5) and picture.height.is_near(frame.height, 0.5)
}

test "a tap steers too" {
  set_time_limit(120s)
  tab = player.open_touch_screen()
  build_hub(tab, even)
  tab.finger_down(css(".sky"), 400.0, 250.0)
  tab.finger_up()
  wait(4s)
  expect y_of(tab, ".craft").is_near(250.0, 2.0)
}

test "a flight waits while its tab is hidden" {
  set_time_limit(120s)
  tab = flying(even)
  wait(1s)
  tab.hide()
  wait(1m)
  tab.show()
  wait(1s)
  expect tab.is_visible("0 of 6 hoops")
}

test "a skipped flight stays over, and flying again starts afresh without logging the hub twice" {
  set_time_limit(120s)
  tab = flying(even)
  wait(4s)
  tab.click("Skip to the report")
  expect tab.count(css(".landing")) == 0
  tab.click("Fly it again")
  expect tab.is_visible("0 of 6 hoops")
  wait(15s)
  expect tab.texts(css(".landing")) == ["You landed with 3 hoops cleared."]
  tab.click("Fly it again")
  tab.click("Skip to the report")
  tab.click("Build another hub")
  wait(15s)
  expect tab.is_visible("4 blades to go.")
  tab.reload()
  expect tab.count(css(".hub")) == 1
}
