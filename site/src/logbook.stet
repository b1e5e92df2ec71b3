// Every hub that's been flown, as it lay on the bench. The browser keeps them between visits.
import json { Json }
import page
import storage
import ./rules/entries { Entry, next_entry, oldest_first }
import ./rules/hub { Hub }

// Each flight has a key of its own, so saving one can't overwrite another.
live flights = storage.records<Entry>("flights")

// Earlier versions of the page kept every hub in this one list. It's never added to.
data Logbook is Json { hubs: List<Hub> = [] }

live old_list = storage.slot("logbook", Logbook {})

pub live hubs = @old_list.value.hubs + oldest_first(@flights.all.values()).map(entry => entry.hub)

// Until this is false, `hubs` may be missing some.
pub live is_loading = @flights.is_loading

pub fn record(hub: Hub) {
  @flights.set(page.uuid(), next_entry(@flights.all.values(), hub))
}

pub fn clear() {
  for key in @flights.all.keys() { @flights.remove(key) }
  @old_list.set(Logbook {})
}
