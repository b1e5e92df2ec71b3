import test_tabs { BrowserTab, css, open_tab }
import ./player { build_by_keys, heading, open_with, saved_hub }

with test_tabs

// Which eighth of the circle the first blade points into, counting clockwise from straight up.
fn eighth(tab: BrowserTab) -> Int { ((heading(tab) + 22.5) / 45.0).floor().to_int_clamped() % 8 }

fn stored_hubs(tab: BrowserTab) -> List<Hub> {
  json.decode<Logbook>(tab.stored(:local, "logbook") else "\{}").hubs
}

test "eight hubs start in eight directions, even with reloads between them" {
  set_time_limit(120s)
  tab = open_tab("/")
  var eighths = List<Int>()
  for round in 0..8 {
    eighths.push(eighth(tab))
    build_by_keys(tab)
    if round % 3 == 0 { tab.reload() } else { tab.click("Build another hub") }
  }

  expect eighths.sorted() == [0, 1, 2, 3, 4, 5, 6, 7]
}

test "a visit starts in the least tested direction, with as many blades as last time" {
  seven = "0,514,1029,1543,2057,2571,3086"
  earlier = [0, 450, 900, 1350, 1800, 2700].map(at => saved_hub(at))
  tab = open_with(earlier + [saved_hub(3150, blades: seven)])
  expect eighth(tab) == 5 and tab.is_visible("6 blades to go.")
}

test "the same logbook doesn't always deal the same hub" {
  tab = open_tab("/")
  first = heading(tab)
  tab.reload()
  expect heading(tab) != first
}

test "a hub that there was no room to save still counts toward the next start" {
  tab = open_with([0, 450, 900, 1350, 1800, 2700].map(at => saved_hub(at)))
  tab.set_storage_full(true)
  first = eighth(tab)
  build_by_keys(tab)
  tab.click("Build another hub")
  expect [first, eighth(tab)].sorted() == [5, 7] and tab.count(css(".hub")) == 7
}

test "a hub is saved once, as it lay on the bench, however it's turned afterward" {
  tab = open_tab("/")
  built_at = heading(tab)
  build_by_keys(tab)
  tab.press("shift+right")
  expect heading(tab) != built_at
  tab.click("Build another hub")
  expect stored_hubs(tab).map(hub => F64(hub.heading) / 10.0) == [built_at]
}

test "a long logbook all counts toward the next start, and keeps every hub when one is added" {
  set_time_limit(120s)

  // The latest hub started down-left, and only the earliest ones show that it's still behind.
  others: List<Int> = [0, 450, 900, 1350, 1800, 2700, 3150]
  headings = others + others + List.filled_by(320, i => i % 8 * 450) + [2250]
  tab = open_with(headings.map(at => saved_hub(at)))
  expect eighth(tab) == 5
  (earlier, built_at) = (stored_hubs(tab), heading(tab))
  build_by_keys(tab)
  now = stored_hubs(tab)
  expect now.size == 336 and now[..335] == earlier and F64(now[335].heading) / 10.0 == built_at
}

test "a hub that's left unfinished isn't logged" {
  tab = open_tab("/")
  for _ in 0..4 { tab.press("a") }
  for button in ["Bolt them down", "Tighten it"] {
    tab.click(button)
    tab.press("shift+right")
  }

  expect tab.is_enabled("Tighten it and fly")
  tab.reload()
  expect stored_hubs(tab).is_empty()
}

test "an untouched hub is dealt again when another tab changes the logbook" {
  tab = open_with([0, 450, 900, 1350, 1800, 2700, 3150].map(at => saved_hub(at)))
  player.save_logbook(tab, [0, 450, 1350, 1800, 2250, 2700, 3150].map(at => saved_hub(at)))
  expect eighth(tab) == 2
}

test "two tabs build at once, and neither loses its work" {
  (first, second) = (open_tab("/"), open_tab("/"))
  second.press("a")
  begun_at = heading(second)
  build_by_keys(first)
  expect heading(second) == begun_at and player.blade_count(second) == 2
  build_by_keys(second)
  expect stored_hubs(first).size == 2
}

test "a damaged logbook doesn't stop the game, and a copy of it is kept" {
  tab = open_with([saved_hub(0, blades: "0,2000,100")])
  damaged = tab.stored(:local, "logbook")
  build_by_keys(tab)
  expect stored_hubs(tab).size == 1
  expect damaged is not none and tab.stored(:local, "logbook.unread") == damaged
}

fn hubs_flown(tab: BrowserTab) -> Text { tab.texts(css(".stats dd")).first() else "0" }

test "a flight that had to wait for room outlasts another tab's flight" {
  (first, second) = (open_tab("/"), open_tab("/"))
  first.set_storage_full(true)
  build_by_keys(first)
  first.set_storage_full(false)
  build_by_keys(second)
  expect hubs_flown(first) == "2"
  first.click("Build another hub")
  build_by_keys(first)
  second.reload()
  expect hubs_flown(second) == "3"
}

// The way that each listed hub started, from the first flight to the latest.
fn listed(tab: BrowserTab) -> List<F64> {
  rows = List.filled_by(tab.count(css(".hub")), i => i + 1).reversed()
  rows.map(row => player.bearing(tab, "tbody tr:nth-child({row}) path.first"))
}

type Window = left | right
type Deed = fly | fly_with_no_room | reload | clear

// The left tab's `repeated` comes before and after each deed of each tab.
fn deeds_around(repeated: Deed) -> List<(Window, Deed)> {
  var deeds: List<(Window, Deed)> = [(:left, repeated)]
  for window in Window.all {
    for deed in Deed.all { deeds.extend([(window, deed), (:left, repeated)]) }
  }

  deeds
}

test "whatever two tabs do, each lists every flight that's saved, and its own that aren't yet" {
  set_time_limit(120s)
  deeds = deeds_around(Deed.all[each(0..4)])
  tabs = [open_tab("/"), open_tab("/")]
  var kept = List<F64>(), waiting: List<List<F64>> = [[], []]
  for (window, deed) in deeds {
    (tab, own) = (tabs[Int(window)], Int(window))
    tab.set_storage_full(deed == :fly_with_no_room)
    match deed {
      :fly | :fly_with_no_room => {
        waiting[own].push(heading(tab))
        build_by_keys(tab)
        tab.click("Build another hub")
        if deed == :fly { kept.append(replace(edit waiting[own], [])) }
      }
      :reload => if waiting[own].is_empty() { tab.reload() }
      :clear => if tab.is_visible("Clear the logbook") {
        tab.click("Clear the logbook")
        tab.click("Clear it")
        (kept, waiting[own]) = ([], [])
      }
    }

    for i, other in tabs {
      (shown, flown) = (listed(other), kept + waiting[i])
      expect shown.size == flown.size and flown.all(start => shown.has(start))
    }
  }
}
