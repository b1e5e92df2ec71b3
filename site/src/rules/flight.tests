import ./hub { Brace }
import ./samples { Sketch, hub_of }

fn even_hub() -> Hub { hub_of([0, 720, 1440, 2160, 2880]) }

// Flies the whole course. A pilot who steers aims straight at the next hoop.
fn fly(hub: Hub, steers: Bool = true, frame: F64 = 0.02) -> List<Flight> {
  var flight = Flight(hub), frames = List<Flight>()
  while not flight.is_over() {
    next = flight.hoops.first_where(hoop => hoop.outcome == :ahead)?.height
    if steers and next is some(height) { flight.steer(height) }
    flight.advance(frame)
    frames.push(flight)
  }

  frames
}

fn cleared(frames: [Flight]) -> Int? { frames.last()?.hoops_cleared() }

expect shake_of(even_hub()) == Shake { wobble: 0.0, rattle: 0.0 }

test "the further out a blade is, the more the craft wobbles" {
  wobbles = [730, 760, 820, 1000].map(at => shake_of(hub_of([0, at, 1440, 2160, 2880])).wobble)
  expect 0.0 < wobbles[0] < wobbles[1] < wobbles[2] < wobbles[3]
}

test "a brace's mistake alone makes it wobble and rattle" {
  wrong = Brace { root: 0, requested: 600, opening: 700 }
  shake = shake_of(hub_of(even_hub().blades, braces: [wrong, samples.true_braces[1]]))
  expect shake.wobble > 20.0 and shake.rattle > 1.0
}

test "mistakes that cancel rattle it, though it doesn't wobble" {
  shake = shake_of(hub_of([0, 300, 600, 1200, 1500, 1800, 2400, 2700, 3000]))
  expect shake.wobble == 0.0 and shake.rattle > 4.0
}

test "a true hub clears every hoop if it's steered, at any frame rate" {
  frame = each(0.007, 0.017, 0.1)
  expect cleared(fly(even_hub(), frame: frame)) == 6
  expect cleared(fly(even_hub(), steers: false, frame: frame)) == 3
}

test "the same steering misses hoops with a lopsided hub" {
  expect (cleared(fly(hub_of([0, 500, 1000, 1500, 2000]))) else 6) <= 3
}

test "any hub stays above the ground, and lands at the end" (sketch: Sketch) {
  frames = fly(sketch.hub(), frame: 0.1)
  expect frames.all(flight => 0.0 <= flight.height() <= highest + widest_wobble)
  last = frames[frames.size - 1]
  expect last.height() < 3.0 and last.distance().is_near(course_length, 0.01)
  expect last.hoops.all(hoop => hoop.outcome != :ahead)
}

test "in level flight, any hub swings by its whole wobble each way, and no further" (
  sketch: Sketch,
) {
  hub = sketch.hub()
  grams = F64(balance.imbalance(hub).grams)
  wobble = 130.0 * grams / (grams + 160.0)

  // Left alone, the craft has settled at a height of 260 by the fifth second.
  level = fly(hub, steers: false).filter(flight => 5.0 < flight.seconds < 11.0)
  expect level.all(flight => (flight.height() - 260.0).abs() <= wobble + 0.01)
  expect level.any(flight => flight.height() >= 260.0 + 0.99 * wobble - 0.01)
  expect level.any(flight => flight.height() <= 260.0 - 0.99 * wobble + 0.01)
}

test "the aim stops at the lowest and highest hoops' heights" {
  (asked, expected) = each((-500.0, 110.0), (300.0, 300.0), (900.0, 410.0))
  var flight = Flight(even_hub())
  flight.steer(asked)
  expect flight.aim == expected
}
