// What a flight leaves behind it. The smoke traces the wobble, and the rattle shakes bolts loose.
import ./flight { Flight }

const seconds_between_puffs = 0.04
pub const lifetime = 1.5

// A bolt falls each time that the rattle, added up over the seconds, reaches this.
const rattle_per_bolt = 2.0

// Something that left the craft at this place and time.
pub data Speck { key number: Int, distance: F64, height: F64, seconds: F64 }

pub data Wake { puffs: List<Speck> = [], bolts: List<Speck> = [] }

pub fn Wake.follow(edit self, flight: Flight) {
  shed(edit @puffs, flight, flight.seconds / seconds_between_puffs)
  shed(edit @bolts, flight, flight.seconds * flight.shake.rattle / rattle_per_bolt)
}

// `due` is how many specks of this kind should have left by now.
fn shed(edit specks: List<Speck>, flight: Flight, due: F64) {
  number = due.floor().to_int_clamped()
  latest = specks.last()?.number else 0
  if number > latest {
    (distance, height) = (flight.distance(), flight.height())
    specks.push(Speck { number, distance, height, seconds: flight.seconds })
  }

  // The latest is kept however old it is, since its number says when the next is due.
  specks.retain(speck => speck.number >= number or flight.seconds - speck.seconds < lifetime)
}
