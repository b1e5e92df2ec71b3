// Each gap and each brace is one reading of the player's eye.
import ./angles { Angle, distance, wrap }
import ./directions { Direction, direction_of }
import ./hub { Brace, Hub, is_even }
import ./marks

pub type Part = gap | brace

// `bearing` is where the middle of the angle pointed on the screen while it was being judged.
// `error` is positive if the angle was stretched, and negative if it was squeezed.
pub data Reading { part: Part, bearing: Angle, error: Int }

pub fn Reading.direction(self) -> Direction {
  // The claims on petals and braces rest on this one.
  claim every other: Direction {
    distance(@bearing, result.center) <= distance(@bearing, other.center)
  }

  direction_of(@bearing)
}

pub fn of_hubs(hubs: [Hub]) -> List<Reading> {
  claim result.size == hubs.sum(hub => hub.blades.size + hub.braces.size)

  hubs.flat_map(of_hub)
}

// So every hub is read once, in the order that they flew.
pub proof fn a_flight_adds_its_readings_last(hubs: [Hub]) {
  claim if hubs.last() is some(latest) {
    of_hubs(hubs) == of_hubs(hubs[..hubs.size - 1]) + of_hub(latest)
  }
}

fn of_hub(hub: Hub) -> List<Reading> {
  // There's one reading for each gap, then one for each brace, and no others.
  spec count = hub.blades.size
  claim result.size == count + hub.braces.size
  claim every i, gap in hub.gaps() {
    reads_gap(result[i], hub.heading + hub.blades[i], gap, count)
  }

  claim every i, brace in hub.braces { reads_brace(result[count + i], hub.heading, brace) }

  // Nobody is faulted for a hub that earned a perfect mark.
  claim if marks.marks(hub).overall == marks.perfect {
    every reading in result { reading.error == 0 }
  }

  of_gaps(hub) + of_braces(hub)
}

// Whether `bearing` is halfway along an angle that opens clockwise from `from`.
spec fn is_middle(bearing: Angle, from: Int, size: Int) -> Bool {
  size - 1 <= 2 * (bearing - from).floor_mod(3600) <= size
}

// The error is 0 just if the gap is even, and is otherwise what would have to come off it.
spec fn reads_gap(reading: Reading, from: Int, gap: Int, blades: Int) -> Bool {
  reading.part == :gap
    and is_middle(reading.bearing, from, gap)
    and is_even(gap - reading.error, blades)
    and (reading.error > 0) == (gap * blades >= 3600 + blades)
    and (reading.error < 0) == (gap * blades <= 3600 - blades)
}

spec fn reads_brace(reading: Reading, heading: Angle, brace: Brace) -> Bool {
  reading.part == :brace
    and is_middle(reading.bearing, heading + brace.root, brace.opening)
    and brace.requested + reading.error == brace.opening
}

fn of_gaps(hub: Hub) -> List<Reading> {
  var found = List<Reading>()
  for i, gap in hub.gaps() {
    bearing = wrap(hub.bearing(hub.blades[i]) + gap / 2)
    found.push(Reading { part: :gap, bearing, error: hub.gap_error(gap) })
  }

  found
}

fn of_braces(hub: Hub) -> List<Reading> {
  hub.braces.map(brace => {
    bearing = wrap(hub.bearing(brace.root) + brace.opening / 2)
    Reading { part: :brace, bearing, error: brace.error() }
  })
}
