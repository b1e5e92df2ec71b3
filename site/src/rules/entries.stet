// The logbook's entries. Each is saved by itself, so it has a number that gives its place.
import json { Json }
import ./hub { Hub }

// Numbers rise from flight to flight, but not by one. Two tabs that save at the same moment can
// give their entries the same number.
pub data Entry is Json { number: Int, hub: Hub }

// A tab can't always read every earlier flight, so it also goes by the last number that any tab
// noted down, and by the clock. Any one of the three is enough to put the new flight last.
pub fn next_entry(readable: [Entry], last_number: Int, now: Moment, hub: Hub) -> Entry {
  claim result.hub == hub
  claim every entry in readable { entry.number < result.number }
  claim last_number < result.number and now.ms() <= result.number

  highest = max(readable.map(entry => entry.number).max() else 0, last_number)
  Entry { number: max(highest + 1, now.ms()), hub }
}

// The heading breaks a tie, so that the order doesn't depend on which entry a tab heard of first.
pub fn oldest_first(entries: [Entry]) -> List<Entry> {
  claim is_permutation(result, entries)
  claim every i in 1..result.size { result[i - 1].number <= result[i].number }

  entries.sorted_by(entry => (entry.number, entry.hub.heading))
}

// The place in `hubs`, counting from 1, of a flight that was listed as `number`. It moves if
// another tab saves a flight that comes before it, and is none once the flight has gone.
pub fn number_now(hubs: [Hub], number: Int, hub: Hub) -> Int? {
  claim (result is none) == not hubs.has(hub)
  claim if result is some(found) { hubs.get(found - 1) == hub }
  claim if hubs.get(number - 1) == hub { result == number }

  if hubs.get(number - 1) == hub { number } else { (try hubs.find(hub)) + 1 }
}
