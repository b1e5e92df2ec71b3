import ./samples { hub_of }

const even_five: List<Angle> = [0, 720, 1440, 2160, 2880]

// What a player with a perfect eye would make of a build.
fn built_exactly(build: Build) -> Hub {
  others = List.filled_by(build.blade_count - 1, i => wrap((i + 1) * full_turn / build.blade_count))
  Hub(build.heading, others, build.braces.map(brace => Brace { ..brace, opening: brace.requested }))
}

test "a hub starts in the one direction that's been left out" (skipped: Direction, seed: Int) {
  flown = Direction.all.filter(it => it != skipped).map(it => hub_of(even_five, heading: it.center))
  expect direction_of(next_build(flown, 7, seed).heading) == skipped
}

test "over many hubs, no direction falls behind" (count: BladeCount, seed: u16) {
  var flown = List<Hub>()
  for round in 0..16 {
    flown.push(built_exactly(next_build(flown, count, Int(seed) + round)))
  }

  braces = readings.of_hubs(flown).filter(it => it.part == :brace)
  expect Direction.all.all(direction => starts(flown, direction) == 2)
  expect count_by_direction(braces) == [4, 4, 4, 4, 4, 4, 4, 4]
}

test "a tie goes to the start whose gaps fill in the flower" (seed: Int) {
  // The first hub's five gaps leave three petals empty.
  first = hub_of(even_five)
  second = built_exactly(next_build([first], 5, seed))
  gaps = readings.of_hubs([first, second]).filter(it => it.part == :gap)
  expect count_by_direction(gaps).count(it => it == 0) <= 1
}

test "a new hub has one blade, and folded braces that ask for a sharp and a blunt angle" (
  seed: Int,
) {
  build = next_build([], 9, seed)
  expect build.blades_left() == 8 and build.braces.all(brace => brace.opening == folded)
  expect 200 <= build.braces[0].requested <= 800 and 1000 <= build.braces[1].requested <= 1600
}
