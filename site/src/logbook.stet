// Every hub that's been flown, as it lay on the bench. The browser keeps them between visits.
import json { Json }
import storage
import ./rules/hub { Hub }

data Logbook is Json { hubs: List<Hub> = [] }

fn Logbook.add(edit self, hub: Hub) {
  // The earlier flights all stay as they were.
  claim @hubs == old @hubs + [hub]

  @hubs.push(hub)
}

live saved = storage.slot("logbook", Logbook {})
pub live hubs = @saved.value.hubs

pub fn record(hub: Hub) { @saved.change(book => book.add(hub)) }

pub fn clear() { @saved.set(Logbook {}) }
