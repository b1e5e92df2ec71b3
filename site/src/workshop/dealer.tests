// How hubs are dealt, and then how a copy of one that has flown gives way.
import test_tabs { BrowserTab, css, open_blank_tab, open_tab, wait }
import ../player {
  blade_count, build_by_keys, build_hub, clear_the_logbook, eighth, even, heading, hubs_flown,
  on_the_bench, open_brace, open_with, place_blades, requested, saved_hub,
}

with test_tabs

test "eight hubs start in eight directions, even with reloads between them" {
  set_time_limit(120s)
  tab = open_tab("/")
  var eighths = List<Int>()
  for round in 0..8 {
    eighths.push(eighth(tab))
    build_by_keys(tab)
    if round % 3 == 0 { tab.reload() } else { tab.click("Build another hub") }
  }

  expect eighths.sorted() == [0, 1, 2, 3, 4, 5, 6, 7]
}

test "a visit starts in the least tested direction, with as many blades as last time" {
  seven = "0,514,1029,1543,2057,2571,3086"
  earlier = [0, 450, 900, 1350, 1800, 2700].map(at => saved_hub(at))
  tab = open_with(earlier + [saved_hub(3150, blades: seven)])
  expect eighth(tab) == 5 and tab.is_visible("6 blades to go.")
}

test "the same logbook doesn't always deal the same hub" {
  tab = open_tab("/")
  first = heading(tab)
  tab.reload()
  expect heading(tab) != first
}

test "a hub that there was no room to save still counts toward the next start" {
  tab = open_with([0, 450, 900, 1350, 1800, 2700].map(at => saved_hub(at)))
  tab.set_storage_full(true)
  first = eighth(tab)
  build_by_keys(tab)
  tab.click("Build another hub")
  expect [first, eighth(tab)].sorted() == [5, 7] and tab.count(css(".hub")) == 7
}

test "an untouched hub is dealt again when another tab changes the logbook" {
  tab = open_with([0, 450, 900, 1350, 1800, 2700, 3150].map(at => saved_hub(at)))
  player.save_flights(tab, [0, 450, 1350, 1800, 2250, 2700, 3150].map(at => saved_hub(at)))
  expect eighth(tab) == 2
}

test "a bare hub is dealt again when the logbook is cleared" {
  tab = open_with([saved_hub(0)])
  dealt = heading(tab)
  clear_the_logbook(tab)
  expect heading(tab) != dealt
}

fn has_new_hub(tab: BrowserTab) -> Bool { blade_count(tab) == 1 and tab.is_visible("Add") }

fn open_second_brace(tab: BrowserTab) {
  place_blades(tab, even)
  for button in ["Bolt them down", "Tighten it"] {
    tab.click(button)
    open_brace(tab, requested(tab))
  }
}

// A copy of a tab starts with what the first one's session held.
fn open_with_bench(session: Text?) -> BrowserTab {
  tab = open_blank_tab()
  tab.store(:session, "bench", session)
  tab.visit("/")
  tab
}

test "a copy of a tab gets a new hub when the first one flies, and that one counts" {
  set_time_limit(120s)
  first = open_tab("/")
  open_second_brace(first)
  second = open_with_bench(first.stored(:session, "bench"))
  expect second.is_enabled("Tighten it and fly")
  first.click("Tighten it and fly")
  expect has_new_hub(second) and [hubs_flown(first), hubs_flown(second)] == ["1", "1"]
  build_hub(second, even)
  expect [hubs_flown(first), hubs_flown(second)] == ["2", "2"]
}

// A perfect hub at its second brace, as the second format kept it, with no id.
const bench_with_no_id =
  `{"brace":1,"build":{"heading":100,"blade_count":5,"loose":[720,1440,2160,2880],`
    + `"braces":[{"root":0,"requested":600,"opening":600},`
    + `{"root":1800,"requested":1200,"opening":1200}]}}`

type Meanwhile = nothing | changed | looking_back | not_open | not_open_until_cleared

test "whatever became of a copy, it gives way once the hub has flown, and a separate hub stays" {
  set_time_limit(120s)
  separate = open_with([saved_hub(0)])
  place_blades(separate, even)
  its_own = on_the_bench(separate)
  has_no_id = each(false, true)
  first = open_with_bench(if has_no_id { bench_with_no_id } else { none })
  if not has_no_id { open_second_brace(first) }
  session = if has_no_id { some(Text(bench_with_no_id)) } else { first.stored(:session, "bench") }

  meanwhile = Meanwhile.all[each(0..5)]
  early = if meanwhile is :not_open | :not_open_until_cleared {
    none
  } else {
    some(open_with_bench(session))
  }

  if early is some(tab) and meanwhile != :nothing {
    for button in ["Nudge clockwise", "Back", "Back", "Remove", "9 blades"] { tab.click(button) }
    if meanwhile == :looking_back { tab.click("Open No. 1") }
  }

  for button in ["Tighten it and fly", "Skip to the report"] { first.click(button) }
  if meanwhile == :not_open_until_cleared { clear_the_logbook(first) }
  second = early else open_with_bench(session)
  if meanwhile == :looking_back { second.click("Back to the bench") }
  expect has_new_hub(second)
  second.reload()
  expect has_new_hub(second) and on_the_bench(separate) == its_own
  expect first.is_visible("Who needs a protractor?")
  expect hubs_flown(second) == if meanwhile == :not_open_until_cleared { "0" } else { "2" }
}

test "a hub that flies twice, because storage had no room to tell of it, is listed once" {
  set_time_limit(120s)
  first = open_tab("/")
  open_second_brace(first)
  second = open_with_bench(first.stored(:session, "bench"))
  second.press("shift+right")
  first.set_storage_full(true)
  for button in ["Tighten it and fly", "Skip to the report"] { first.click(button) }
  first.set_storage_full(false)
  wait(1s)
  second.click("Tighten it and fly")

  // The first tab's next flight saves the one that was waiting, which is the one that counts.
  first.click("Build another hub")
  build_hub(first, even)
  second.reload()
  expect second.texts(css("tbody td:last-child")) == ["100", "100"]
}

test "hubs that were dealt separately each count, however alike they are" {
  set_time_limit(120s)
  first = open_tab("/")
  open_second_brace(first)

  // By a freak, the second tab is dealt the same heading and braces, and builds the same hub.
  second = open_tab("/")
  open_second_brace(second)
  (ours, theirs) =
    (first.stored(:session, "bench") else "", second.stored(:session, "bench") else "")
  twin = open_with_bench(theirs.replace(parts_of(theirs), parts_of(ours)))
  expect on_the_bench(twin) == on_the_bench(first)
  for tab in [first, twin] { tab.click("Tighten it and fly") }
  expect [hubs_flown(first), hubs_flown(twin)] == ["2", "2"]
}

// A kept hub's text, from its heading to its braces.
fn parts_of(session: Str) -> Text {
  session.cut_text(`"heading"`).1?.cut_text("}]").0 else panic("there's no hub")
}

test "a copy gives way even if its hub was logged in the second format, which has no ids" {
  heading = each(100, 101)
  _ = open_with([saved_hub(heading, misses: (30, 0))])
  expect has_new_hub(open_with_bench(bench_with_no_id)) == (heading == 100)
}

test "a copy's new hub, and a bare one that's dealt again, keep their numbers of blades" {
  set_time_limit(120s)
  first = open_tab("/")
  open_second_brace(first)
  second = open_with_bench(first.stored(:session, "bench"))
  for button in ["Back", "Back", "9 blades"] { second.click(button) }
  third = open_tab("/")
  third.click("7 blades")
  dealt = heading(third)
  first.click("Tighten it and fly")
  expect has_new_hub(second) and second.is_visible("8 blades to go.")
  expect second.is_disabled("Remove")
  expect heading(third) != dealt and third.is_visible("6 blades to go.")
}

test "a copy gives way even after two more flights, and clearing" {
  set_time_limit(120s)
  first = open_tab("/")
  open_second_brace(first)
  session = first.stored(:session, "bench")
  for button in ["Tighten it and fly", "Skip to the report"] { first.click(button) }
  for _ in 0..2 {
    first.click("Build another hub")
    build_by_keys(first)
  }

  expect hubs_flown(first) == "3"
  clear_the_logbook(first)
  second = open_with_bench(session)
  expect has_new_hub(second) and second.is_visible("4 blades to go.") and hubs_flown(second) == "0"
}

test "an old flight's hub is still held while the one on the bench is replaced behind it" {
  set_time_limit(120s)
  first = open_with([saved_hub(0)])
  open_second_brace(first)

  // The second tab has a copy of that hub, or a bare one.
  second = open_with_bench(if each(false, true) { first.stored(:session, "bench") } else { none })
  second.click("Open No. 1")
  player.point(second, 20.0)
  second.pointer_down()
  first.press_in("Tighten it and fly", "enter")
  expect hubs_flown(second) == "2"
  player.point(second, 65.0)
  expect heading(second) == 45.0
}
