// The first format's list of hubs. It's read and cleared, but never added to.
import json { Json }
import storage
import ../rules/hub { Hub }

data HubList { hubs: List<Hub> = [], has_damage: Bool = false }

HubList is Json {
  is_saved = true
  skip has_damage
}

data RawList is Json { hubs: List<json.RawJson> = [] }

fn read_list(text: Str) -> HubList? {
  if json.try_decode<HubList>(text) is some(whole) { return whole }

  // A damaged hub mustn't hide the others.
  raw = try json.try_decode<RawList>(text)
  readable = raw.hubs.filter_map(hub => json.try_decode<Hub>(hub.text()))
  HubList { has_damage: readable.size < raw.hubs.size, hubs: readable }
}

const list_key = "logbook"

live stored = storage.slot(list_key, HubList {}, from_text: read_list)

pub live hubs = @stored.value.hubs
pub live has_left_some_out = @stored.is_unreadable or @stored.value.has_damage

pub fn clear() {
  // A slot sets aside what it can't read, under keys that begin with its own.
  for key in Storage.keys(:local) {
    if key.cut('.').0 == list_key { _ = Storage.set(:local, key, none) }
  }
}
