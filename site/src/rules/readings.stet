// Each gap and each brace is one reading of the player's eye.
import ./angles { Angle, wrap }
import ./directions { Direction, direction_of }
import ./hub { Hub }

pub type Part = gap | brace

// `bearing` is where the middle of the angle pointed on the screen while it was being judged.
// `error` is positive if the angle was stretched, and negative if it was squeezed.
pub data Reading { part: Part, bearing: Angle, error: Int }

pub fn Reading.direction(self) -> Direction { direction_of(@bearing) }

pub fn of_hubs(hubs: [Hub]) -> List<Reading> { hubs.flat_map(hub => of_gaps(hub) + of_braces(hub)) }

fn of_gaps(hub: Hub) -> List<Reading> {
  var found = List<Reading>()
  for i, gap in hub.gaps() {
    bearing = wrap(hub.bearing(hub.blades[i]) + gap / 2)
    found.push(Reading { part: :gap, bearing, error: hub.gap_error(gap) })
  }

  found
}

fn of_braces(hub: Hub) -> List<Reading> {
  hub.braces.map(brace => {
    bearing = wrap(hub.bearing(brace.root) + brace.opening / 2)
    Reading { part: :brace, bearing, error: brace.error() }
  })
}
