import test_tabs { BrowserTab, css, open_blank_tab, open_tab, wait }
import ./player {
  build_by_keys, clear_the_logbook, eighth, heading, hubs_flown, open_with, open_with_first_format,
  saved_hub,
}

with test_tabs

const left_out = "Some flights couldn't be read, and are left out."

// The way that each listed hub started, from the first flight to the latest.
fn listed(tab: BrowserTab) -> List<F64> {
  rows = List.filled_by(tab.count(css(".hub")), i => i + 1).reversed()
  rows.map(row => player.bearing(tab, "tbody tr:nth-child({row}) path.first"))
}

test "a hub is saved once, as it lay on the bench, however it's turned afterward" {
  tab = open_tab("/")
  built_at = heading(tab)
  build_by_keys(tab)
  tab.press("shift+right")
  expect heading(tab) != built_at
  tab.click("Build another hub")
  tab.reload()
  expect listed(tab) == [built_at]
}

test "a long logbook all counts toward the next start, and keeps every hub when one is added" {
  set_time_limit(240s)

  // The latest hub started down-left, and only the earliest ones show that it's still behind.
  others: List<Int> = [0, 450, 900, 1350, 1800, 2700, 3150]
  headings = others + others + List.filled_by(585, i => i % 8 * 450) + [2250]
  tab = open_with(headings.map(at => saved_hub(at)))
  expect eighth(tab) == 5
  (earlier, built_at) = (List.filled_by(600, i => tab.stored_file("flights/{i}")), heading(tab))
  build_by_keys(tab)
  tab.reload()
  expect hubs_flown(tab) == "601" and listed(tab).last() == built_at
  for i, file in earlier {
    expect file is not none and tab.stored_file("flights/{i}") == file
  }
}

test "a hub that's left unfinished isn't logged" {
  tab = open_tab("/")
  for _ in 0..4 { tab.press("a") }
  for button in ["Bolt them down", "Tighten it"] {
    tab.click(button)
    tab.press("shift+right")
  }

  expect tab.is_enabled("Tighten it and fly")
  tab.reload()
  expect listed(tab).is_empty()
}

test "two tabs build at once, and neither loses its work" {
  (first, second) = (open_tab("/"), open_tab("/"))
  second.press("a")
  begun_at = heading(second)
  build_by_keys(first)
  expect heading(second) == begun_at and player.blade_count(second) == 2
  build_by_keys(second)
  first.reload()
  expect listed(first).size == 2
}

test "a damaged logbook doesn't stop the game, and is left as it was" {
  tab = open_with_first_format([saved_hub(0, blades: "0,2000,100")])
  damaged = tab.stored(:local, "logbook")
  build_by_keys(tab)
  tab.reload()
  expect listed(tab).size == 1
  expect damaged is not none and tab.stored(:local, "logbook") == damaged
}

test "flights in the first format still count, come first, and can be cleared" {
  tab = open_with_first_format([0, 450, 900, 1350, 1800, 2700, 3150].map(at => saved_hub(at)))
  built_at = heading(tab)
  expect eighth(tab) == 5
  build_by_keys(tab)
  tab.reload()
  expect listed(tab) == [0.0, 45.0, 90.0, 135.0, 180.0, 270.0, 315.0, built_at]
  clear_the_logbook(tab)
  tab.reload()
  expect listed(tab).is_empty()
}

test "flights that were saved twice in the second format keep their numbers" {
  expect hubs_flown(open_with(List.filled(2, saved_hub(0)))) == "2"
}

test "flights are listed in the order that they flew, whichever tab flew them" {
  set_time_limit(120s)
  tabs = [open_tab("/"), open_tab("/")]
  var starts = List<F64>()
  for round in 0..6 {
    tab = tabs[round % 2]
    starts.push(heading(tab))
    build_by_keys(tab)
    tab.reload()
  }

  expect listed(tabs[0]) == starts and listed(tabs[1]) == starts
}

test "a flight that had to wait for room outlasts another tab's flight" {
  (first, second) = (open_tab("/"), open_tab("/"))
  first.set_storage_full(true)
  build_by_keys(first)
  first.set_storage_full(false)
  build_by_keys(second)
  expect hubs_flown(first) == "2"
  first.click("Build another hub")
  build_by_keys(first)
  second.reload()
  expect hubs_flown(second) == "3"
}

type Window = left | right
type Deed = fly | fly_with_no_room | reload | clear

// The left tab's `repeated` comes before and after each deed of each tab.
fn deeds_around(repeated: Deed) -> List<(Window, Deed)> {
  var deeds: List<(Window, Deed)> = [(:left, repeated)]
  for window in Window.all {
    for deed in Deed.all { deeds.extend([(window, deed), (:left, repeated)]) }
  }

  deeds
}

test "whatever two tabs do, each lists in order what's saved, and its own that aren't yet" {
  set_time_limit(120s)
  deeds = deeds_around(Deed.all[each(0..4)])
  tabs = [open_tab("/"), open_tab("/")]
  var flown = List<F64>(), kept = List<F64>(), waiting: List<List<F64>> = [[], []]
  for (window, deed) in deeds {
    (tab, own) = (tabs[Int(window)], Int(window))
    tab.set_storage_full(deed == :fly_with_no_room)
    match deed {
      :fly | :fly_with_no_room => {
        // A test's clock stands still unless it waits, and nobody builds a hub in no time.
        wait(1s)
        flown.push(heading(tab))
        waiting[own].push(heading(tab))
        build_by_keys(tab)
        tab.click("Build another hub")
        if deed == :fly { kept.append(replace(edit waiting[own], [])) }
      }
      :reload => if waiting[own].is_empty() { tab.reload() }
      :clear => if tab.is_visible("Clear the logbook") {
        clear_the_logbook(tab)
        (kept, waiting[own]) = ([], [])
      }
    }

    for i, other in tabs {
      expect listed(other) == flown.filter(start => kept.has(start) or waiting[i].has(start))
    }
  }
}

test "one damaged hub doesn't hide the others, and the player is told" {
  tab = open_with_first_format([saved_hub(0), saved_hub(450, blades: "0,2000,100"), saved_hub(900)])
  expect listed(tab) == [0.0, 90.0]
  expect tab.is_visible(left_out)
}

test "wherever a hub is saved and however it's damaged, the rest are listed" {
  set_time_limit(120s)
  var saved = [saved_hub(0), saved_hub(450), saved_hub(900)], starts: List<F64> = [0.0, 45.0, 90.0]
  damaged = each(0..3)
  saved[damaged] = each("null", "\{}", saved_hub(3600), saved_hub(0, misses: (0, 601)))
  _ = starts.remove(damaged)
  tab = if each(false, true) { open_with_first_format(saved) } else { open_with(saved) }
  expect listed(tab) == starts and tab.is_visible(left_out)
}

test "the player is told of flights that are left out even if none can be read, and only then" {
  expect not open_with([saved_hub(0)]).is_visible(left_out)
  tab = open_blank_tab(browser: "other")
  tab.store(:local, "logbook", `{"hubs":[{"head`)
  tab.visit("/")
  expect tab.is_visible(left_out) and tab.is_visible("4 blades to go.")
}

test "clearing forgets every flight, even one that's damaged or was set aside" {
  tab = open_with_first_format([saved_hub(0), saved_hub(3600)])
  for key in ["logbook.unread", "logbook.replaced"] { tab.store(:local, key, saved_hub(450)) }
  player.save_flights(tab, [saved_hub(900), saved_hub(3600)])
  clear_the_logbook(tab)
  expect listed(tab).is_empty() and not tab.is_visible(left_out)
  expect tab.stored_keys(:local).is_empty()
  expect tab.stored_file("flights/0") is none and tab.stored_file("flights/1") is none
}

test "a flight goes on to its report though another tab clears the logbook, and isn't kept" {
  set_time_limit(120s)
  tab = open_with([0, 450, 900].map(at => saved_hub(at)))
  tab.set_frame_rate(10)
  player.build_hub(tab, player.even)
  clear_the_logbook(open_tab("/"))
  expect tab.is_visible("Fly through the hoops")
  wait(15s)
  expect tab.texts(css(".overall strong")) == ["100"] and tab.is_visible("Build another hub")
  expect hubs_flown(tab) == "0"
  tab.reload()
  expect hubs_flown(tab) == "0"
}

test "flights in all three formats are numbered in order, and are all cleared" {
  set_time_limit(120s)
  tab = open_with_first_format([saved_hub(0, blades: "0,820,1440,2160,2880")])
  player.save_flights(tab, [saved_hub(0, misses: (60, 60))])
  player.build_hub(tab, player.even)
  tab.reload()
  expect tab.texts(css(".hub, tbody td:last-child"))
    == ["No. 3", "100", "No. 2", "94", "No. 1", "84"]
  clear_the_logbook(tab)
  tab.reload()
  expect hubs_flown(tab) == "0"
}
