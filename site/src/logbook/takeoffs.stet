// A note of the latest takeoffs. The browser keeps it apart from the flights, and gives it at once
// even when it won't give them. It outlasts clearing, since a copy of a hub can.
import json { Json }
import storage
import ../rules/hub { HubId }

data Takeoffs { last_sort_key: Int = 0, latest_ids: List<HubId> = [] }

Takeoffs is Json { last_sort_key as "last_number" }

const ids_noted = 100

live stored = storage.slot("takeoffs", Takeoffs {}, shows_notice: false)

pub live last_sort_key = @stored.value.last_sort_key
pub live latest_ids = @stored.value.latest_ids

pub fn note(sort_key: Int, id: HubId) {
  ids = @latest_ids + [id]
  @stored.set(Takeoffs { last_sort_key: sort_key, latest_ids: ids[max(ids.size - ids_noted, 0)..] })
}
