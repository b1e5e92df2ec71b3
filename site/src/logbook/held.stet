// Storage that can't be read may not save either. So flights that are flown meanwhile are held
// here, through a reload, until they're on disk.
import storage
import ../rules/entries { Entry }
import ./flights

live stored = storage.slot("held", Map<Text, Entry>(), area: :session, shows_notice: false)

pub fn hold(key: Str, entry: Entry) {
  var waiting = copy @stored.value
  waiting[key] = entry
  @stored.set(waiting)
}

pub fn clear() {
  if not @stored.value.is_empty() { @stored.set(Map()) }
}

// A flight keeps its storage key, so saving it again can't list it twice.
task save_again {
  for key, entry in @stored.value { flights.save(key, entry) }
  loop {
    await until flights.is_saved and not @stored.value.is_empty()
    clear()
  }
}
