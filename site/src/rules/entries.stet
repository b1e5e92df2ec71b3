// An entry is a flight that's saved by itself, so it needs a sort key to keep it in order. That's
// never shown. A flight's number is the "No." that the player sees, which counts from 1.
import json { Json }
import ./hub { Hub, HubId, id_by_deal }

// The sort key is usually the time of takeoff, in milliseconds. Two tabs that save at the same
// moment can give their entries the same one.
pub data Entry { sort_key: Int, hub: Hub, hub_id: HubId? = none }

pub Entry is Json { sort_key as "number" }

pub fn Entry.id(self) -> HubId { @hub_id else id_by_deal(@hub.heading, @hub.braces) }

// A tab can't always read every earlier flight, so it also goes by the last sort key that any tab
// noted down, and by the clock. Any one of the three is enough to put the new flight last.
pub fn next_entry(
  readable: [Entry],
  last_sort_key: Int,
  now: Moment,
  hub: Hub,
  id: HubId,
) -> Entry {
  claim result.hub == hub and result.hub_id == id
  claim every entry in readable { entry.sort_key < result.sort_key }
  claim last_sort_key < result.sort_key and now.ms() <= result.sort_key

  highest = max(readable.map(entry => entry.sort_key).max() else 0, last_sort_key)
  Entry { sort_key: max(highest + 1, now.ms()), hub, hub_id: id }
}

// The heading breaks a tie, so that the order doesn't depend on which entry a tab heard of first.
pub fn oldest_first(entries: [Entry]) -> List<Entry> {
  claim is_permutation(result, entries)
  claim every i in 1..result.size { result[i - 1].sort_key <= result[i].sort_key }

  entries.sorted_by(entry => (entry.sort_key, entry.hub.heading))
}

// Two copies of a hub can both fly, if storage doesn't tell the second of the first. Only the first
// counts. Entries in the second format have no id, and all stay, so that they keep their numbers.
pub fn once_each(entries: [Entry]) -> List<Entry> {
  // No hub is listed twice, and none is lost or made up.
  claim every id: HubId {
    times_listed(result, id) == min(times_listed(entries, id), 1)
  }

  claim every entry in result { entries.has(entry) }
  claim result.filter(entry => entry.hub_id is none)
    == entries.filter(entry => entry.hub_id is none)

  var firsts = List<Entry>(), seen = Set<HubId>()
  for at, entry in entries {
    invariant every id: HubId {
      times_listed(firsts, id) == min(times_listed(entries[..at], id), 1)
        and seen.has(id) == (times_listed(firsts, id) == 1)
    }

    invariant firsts.filter(it => it.hub_id is none)
      == entries[..at].filter(it => it.hub_id is none)

    if entry.hub_id is some(id) {
      if seen.has(id) { continue }
      seen.add(id)
    }

    firsts.push(entry)
  }

  firsts
}

spec fn times_listed(entries: [Entry], id: HubId) -> Int {
  entries.count(entry => entry.hub_id == id)
}

// The number that a flight has in `hubs`, given that it was listed as `number`. That changes if
// another tab saves a flight that comes before it, and is none once the flight has gone.
pub fn number_now(hubs: [Hub], number: Int, hub: Hub) -> Int? {
  claim (result is none) == not hubs.has(hub)
  claim if result is some(found) { hubs.get(found - 1) == hub }
  claim if hubs.get(number - 1) == hub { result == number }

  if hubs.get(number - 1) == hub { number } else { (try hubs.find(hub)) + 1 }
}
