import ./angles { Angle }
import ./samples { hub_of }

// How many bolts fall in a whole flight, and the most puffs that are in the air at once.
fn fallout(blades: [Angle]) -> (Int, Int) {
  var flight = Flight(hub_of(blades)), wake = Wake {}, bolts = Set<Text>(), most_puffs = 0
  while not flight.is_over() {
    flight.advance(0.016)
    wake.follow(flight)
    for bolt in wake.bolts { bolts.add("{bolt.seconds}") }
    most_puffs = max(most_puffs, wake.puffs.size)
  }

  (bolts.size, most_puffs)
}

expect fallout([0, 720, 1440, 2160, 2880]) == (0, 38)

// Twenty lost points make a rattle of 2.25, and that lasts for 14 seconds.
expect fallout([0, 820, 1440, 2160, 2880]).0 == 15

// With a rattle of 0.56, each bolt is long gone before the next one falls.
expect fallout([0, 740, 1440, 2160, 2880]).0 == 3
