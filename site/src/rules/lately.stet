// Divides the logbook into the latest flights and all those before them.
import ./hub { Hub }

pub const recent_flights = 20

pub data Eras { before: List<Hub>, lately: List<Hub> }

// `hubs` has the oldest first.
pub fn eras(hubs: [Hub]) -> Eras {
  // Every flight is in just one of the two.
  claim result.before + result.lately == hubs
  claim result.lately.size == min(hubs.size, 20)

  first_recent = max(hubs.size - recent_flights, 0)
  Eras { before: hubs[..first_recent], lately: hubs[first_recent..] }
}
