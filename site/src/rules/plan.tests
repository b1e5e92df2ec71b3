import ./samples { Sketch, hub_of }

const even_five: List<Angle> = [0, 720, 1440, 2160, 2880]

// What a player with a perfect eye would make of a build.
fn built_exactly(build: Build) -> Hub {
  others = List.filled_by(build.blade_count - 1, i => wrap((i + 1) * full_turn / build.blade_count))
  Hub(build.heading, others, build.braces.map(brace => Brace { ..brace, opening: brace.requested }))
}

test "a hub starts in the one direction that's been left out" (skipped: Direction, seed: Int) {
  flown = Direction.all.filter(it => it != skipped).map(it => hub_of(even_five, heading: it.center))
  expect direction_of(next_build(flown, 7, seed, "id").heading) == skipped
}

test "over many hubs, no direction falls behind" (count: BladeCount, seed: u16) {
  var flown = List<Hub>()
  for round in 0..16 {
    flown.push(built_exactly(next_build(flown, count, Int(seed) + round, "id")))
  }

  braces = readings.of_hubs(flown).filter(it => it.part == :brace)
  expect Direction.all.all(direction => starts(flown, direction) == 2)
  expect count_by_direction(braces) == [4, 4, 4, 4, 4, 4, 4, 4]
}

test "a tie goes to the start whose gaps fill in the flower" (seed: Int) {
  // The first hub's five gaps leave three petals empty.
  first = hub_of(even_five)
  second = built_exactly(next_build([first], 5, seed, "id"))
  gaps = readings.of_hubs([first, second]).filter(it => it.part == :gap)
  expect count_by_direction(gaps).count(it => it == 0) <= 1
}

// How many gaps have been measured in the petals that an even hub's gaps would face.
fn gaps_measured(flown: [Hub], heading: Angle, count: BladeCount) -> Int {
  var total = 0
  for gap in 0..count {
    petal = direction_of(wrap(heading + (gap * 3600 + 1800) / count))
    total += readings.of_hubs(flown).count(it => it.part == :gap and it.direction() == petal)
  }

  total
}

type History = List<Sketch> where it.size <= 10

test "no start that's as little tested would put its gaps in emptier petals" (
  history: History,
  count: BladeCount,
  seed: Int,
) {
  flown = history.map(sketch => sketch.hub())
  chosen = next_build(flown, count, seed, "id").heading
  fewest = gaps_measured(flown, chosen, count)
  for eighths in 0..8 {
    other = wrap(chosen + 450 * eighths)
    if starts(flown, direction_of(other)) == starts(flown, direction_of(chosen)) {
      expect fewest <= gaps_measured(flown, other, count)
    }
  }
}

test "starts and braces lean to both sides of their directions" {
  builds = List.filled_by(100, seed => next_build([], 5, seed, "id"))
  middles = builds.flat_map(build => {
    build.braces.map(brace => build.bearing(wrap(brace.root + brace.requested / 2)))
  })

  for bearings in [builds.map(build => build.heading), middles] {
    leans = bearings.map(bearing => (bearing + 225) % 450 - 225)
    expect leans.any(lean => lean < -150) and leans.any(lean => lean > 150)
  }
}

test "a new hub has one blade, and folded braces that ask for a sharp and a blunt angle" (
  seed: Int,
) {
  build = next_build([], 9, seed, "id")
  expect build.blades_left() == 8 and build.braces.all(brace => brace.opening == folded)
  expect 200 <= build.braces[0].requested <= 800 and 1000 <= build.braces[1].requested <= 1600
}
