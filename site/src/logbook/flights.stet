// The flights' entries. Each has a storage key of its own, so saving one can't overwrite another.
import storage
import ../rules/entries { Entry }

live stored = storage.records<Entry>("flights")

// Those that could be read, in no particular order.
pub live entries = @stored.all.values()

pub live is_loading = @stored.is_loading
pub live is_unavailable = @stored.is_unavailable
pub live is_saved = @stored.is_saved
pub live has_left_some_out = @stored.is_unavailable or not @stored.unreadable.is_empty()

// No claim can tell the records' `set` from their `remove`, so this must do nothing else.
pub fn save(key: Str, entry: Entry) { @stored.set(key, entry) }

pub fn clear() {
  for key in @stored.all.keys() + @stored.unreadable { @stored.remove(key) }
}
