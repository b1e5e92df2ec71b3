// Every hub that's been flown, as it lay on the bench. The browser keeps them between visits.
//
// The page has saved in three formats. It still reads them all, and writes only the third.
// 1. The first format keeps every flight's hub in one list.
// 2. The second format saves each flight by itself, as an entry whose sort key may be a count or a
//    time. It also began keeping a half-built hub (bench.stet), at first with no blades set aside.
// 3. The third format gives each hub an id, in its entry, on the bench and in the note of takeoffs.
import json { Json }
import page
import storage
import ./rules/entries { Entry, next_entry, oldest_first, once_each }
import ./rules/hub { Hub, HubId }

// Each flight has a key of its own, so saving one can't overwrite another.
live flights = storage.records<Entry>("flights")

// The browser keeps this apart from the flights, and gives it at once even when it won't give them.
// It outlasts clearing, since a copy of a hub can.
data Takeoffs { last_sort_key: Int = 0, latest_ids: List<HubId> = [] }

Takeoffs is Json { last_sort_key as "last_number" }

const ids_noted = 100

live takeoffs = storage.slot("takeoffs", Takeoffs {}, shows_notice: false)

// Storage that can't be read may not save either. So flights that are flown meanwhile wait here,
// through a reload, until they're on disk.
live held = storage.slot("held", Map<Text, Entry>(), area: :session, shows_notice: false)

// The first format's list. It's never added to.
data Logbook { hubs: List<Hub> = [], has_damage: Bool = false }

Logbook is Json {
  is_saved = true
  skip has_damage
}

data RawLogbook is Json { hubs: List<json.RawJson> = [] }

fn read_old_list(text: Str) -> Logbook? {
  if json.try_decode<Logbook>(text) is some(whole) { return whole }

  // A damaged hub mustn't hide the others.
  raw = try json.try_decode<RawLogbook>(text)
  readable = raw.hubs.filter_map(hub => json.try_decode<Hub>(hub.text()))
  Logbook { has_damage: readable.size < raw.hubs.size, hubs: readable }
}

live old_list = storage.slot("logbook", Logbook {}, from_text: read_old_list)

live counted = once_each(oldest_first(@flights.all.values()))
pub live hubs = @old_list.value.hubs + @counted.map(entry => entry.hub)

// The hubs that are known to have flown, in any tab.
pub live flown_ids = Set.of(@counted.map(entry => entry.id()) + @takeoffs.value.latest_ids)

// Until this is false, `hubs` may be missing some.
pub live is_loading = @flights.is_loading

pub live has_left_some_out = @flights.is_unavailable
  or not @flights.unreadable.is_empty()
  or @old_list.is_unreadable
  or @old_list.value.has_damage

pub fn record(hub: Hub, id: HubId) {
  // However many flights there are, it saves just this one.
  claim never uses Storage except [save, note_takeoff, hold]
  claim save.calls.size == 1
  claim before save(_, entry) { entry.hub == hub and entry.hub_id == id }

  (key, entry) = (page.uuid(), note_takeoff(hub, id))
  save(key, entry)
  if @flights.is_loading or @flights.is_unavailable { hold(key, entry) }
}

fn note_takeoff(hub: Hub, id: HubId) -> Entry {
  entry = next_entry(@flights.all.values(), @takeoffs.value.last_sort_key, Clock.now(), hub, id)
  ids = @takeoffs.value.latest_ids + [id]
  latest_ids = ids[max(ids.size - ids_noted, 0)..]
  @takeoffs.set(Takeoffs { last_sort_key: entry.sort_key, latest_ids })
  entry
}

// No claim can tell the records' `set` from their `remove`, so this must do nothing else.
fn save(key: Str, entry: Entry) { @flights.set(key, entry) }

fn hold(key: Str, entry: Entry) {
  var waiting = copy @held.value
  waiting[key] = entry
  @held.set(waiting)
}

fn forget_held() {
  if not @held.value.is_empty() { @held.set(Map()) }
}

// A flight keeps its key, so saving it again can't list it twice.
task save_held {
  for key, entry in @held.value { save(key, entry) }
  loop {
    await until @flights.is_saved and not @held.value.is_empty()
    forget_held()
  }
}

pub fn clear() {
  for key in @flights.all.keys() + @flights.unreadable { @flights.remove(key) }
  forget_held()

  // A slot sets aside what it can't read, under keys that begin with its own.
  for key in Storage.keys(:local) {
    if key.cut('.').0 == "logbook" { _ = Storage.set(:local, key, none) }
  }
}
