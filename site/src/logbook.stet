// Every hub that's been flown, as it lay on the bench. The browser keeps them between visits.
import json { Json }
import page
import storage
import ./rules/entries { Entry, next_entry, oldest_first }
import ./rules/hub { Hub }

// Each flight has a key of its own, so saving one can't overwrite another.
live flights = storage.records<Entry>("flights")

// Earlier versions of the page kept every hub in this one list. It's never added to.
data Logbook { hubs: List<Hub> = [], has_damage: Bool = false }

Logbook is Json {
  is_saved = true
  skip has_damage
}

data RawLogbook is Json { hubs: List<json.RawJson> = [] }

fn read_old_list(text: Str) -> Logbook? {
  if json.try_decode<Logbook>(text) is some(whole) { return whole }

  // A damaged hub mustn't hide the others.
  raw = try json.try_decode<RawLogbook>(text)
  readable = raw.hubs.filter_map(hub => json.try_decode<Hub>(hub.text()))
  Logbook { has_damage: readable.size < raw.hubs.size, hubs: readable }
}

live old_list = storage.slot("logbook", Logbook {}, from_text: read_old_list)

pub live hubs = @old_list.value.hubs + oldest_first(@flights.all.values()).map(entry => entry.hub)

// Until this is false, `hubs` may be missing some.
pub live is_loading = @flights.is_loading

pub live has_left_some_out = @flights.is_unavailable
  or not @flights.unreadable.is_empty()
  or @old_list.is_unreadable
  or @old_list.value.has_damage

pub fn record(hub: Hub) {
  // However many flights there are, it saves this one, and can't remove or change another.
  claim never uses Storage except [save_new]
  claim save_new.calls.size == 1
  claim before save_new(entry) { entry.hub == hub }

  save_new(next_entry(@flights.all.values(), hub))
}

// No claim can tell the records' `set` from their `remove`, so this must do nothing else.
fn save_new(entry: Entry) { @flights.set(page.uuid(), entry) }

pub fn clear() {
  for key in @flights.all.keys() + @flights.unreadable { @flights.remove(key) }

  // A slot sets aside what it can't read, under keys that begin with its own.
  for key in Storage.keys(:local) {
    if key.cut('.').0 == "logbook" { _ = Storage.set(:local, key, none) }
  }
}
