// Every hub that's been flown, as it lay on the bench. The browser keeps them between visits, in
// the four stores in logbook/, and the rest of the page reaches those only through this file.
//
// The page has saved in three formats. It still reads them all, and writes only the third.
// 1. The first format keeps every flight's hub in one list.
// 2. The second format saves each flight by itself, as an entry whose sort key may be a count or a
//    time. It also began keeping a half-built hub (bench.stet), at first with no blades set aside.
// 3. The third format gives each hub an id, in its entry, on the bench and in the note of takeoffs.
import page
import ./logbook/first_format
import ./logbook/flights
import ./logbook/held
import ./logbook/takeoffs
import ./rules/entries { next_entry, oldest_first, once_each }
import ./rules/hub { Hub, HubId }

live counted = once_each(oldest_first(flights.entries))
pub live hubs = first_format.hubs + @counted.map(entry => entry.hub)

// The hubs that are known to have flown, in any tab.
pub live flown_ids = Set.of(@counted.map(entry => entry.id()) + takeoffs.latest_ids)

// Until this is false, `hubs` may be missing some.
pub live is_loading = flights.is_loading

pub live has_left_some_out = flights.has_left_some_out or first_format.has_left_some_out

pub fn record(hub: Hub, id: HubId) {
  // However many flights there are, it saves just this one.
  claim never uses Storage except [flights.save, takeoffs.note, held.hold]
  claim flights.save.calls.size == 1
  claim before flights.save(_, entry) { entry.hub == hub and entry.hub_id == id }

  key = page.uuid()
  entry = next_entry(flights.entries, takeoffs.last_sort_key, Clock.now(), hub, id)
  takeoffs.note(entry.sort_key, id)
  flights.save(key, entry)
  if flights.is_loading or flights.is_unavailable { held.hold(key, entry) }
}

// The browser keeps the flights apart from the first format's list, so a tab may hear of one being
// cleared before the other. The note of takeoffs stays.
pub fn clear() {
  flights.clear()
  held.clear()
  first_format.clear()
}
