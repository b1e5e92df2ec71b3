// Chooses how the next hub lies on the bench, so that every direction gets tested.
import random { Rng }
import ./angles { Angle, degree, full_turn, wrap }
import ./build { Build, folded }
import ./directions { Direction, direction_of, half_width }
import ./hub { BladeCount, Brace, Hub, HubId, Opening }
import ./readings { Reading }

// Each hub gets one sharp brace and one blunt one. A right angle would be too easy.
const sharp_degrees = [20, 25, 30, 35, 40, 45, 50, 55, 60, 65, 70, 75, 80]

pub fn next_build(flown: [Hub], blade_count: BladeCount, seed: Int, id: HubId) -> Build {
  // No direction has had fewer hubs start in it than the one that's chosen.
  claim every other: Direction {
    flown.count(hub => direction_of(hub.heading) == direction_of(result.heading))
      <= flown.count(hub => direction_of(hub.heading) == other)
  }

  // The braces face the two directions that have had the fewest braces.
  claim face_the_least_tested(
    result.heading,
    result.braces,
    readings.of_hubs(flown).filter(it => it.part == :brace),
  )

  // It starts bare, and each brace can be opened to just what's asked for.
  claim result.blade_count == blade_count and result.loose.is_empty()
  claim every brace in result.braces { brace.opening == folded < brace.requested }

  var rng = random.new(seed)
  seen = readings.of_hubs(flown)
  heading = choose_heading(flown, seen.filter(it => it.part == :gap), blade_count, edit rng)
  braces = choose_braces(heading, seen.filter(it => it.part == :brace), edit rng)
  Build(heading, blade_count, braces, id)
}

// The way that a brace's middle would point on the screen, if it were opened exactly.
spec fn facing(heading: Angle, brace: Brace) -> Direction {
  direction_of((heading + brace.root + brace.requested / 2) % 3600)
}

spec fn times_faced(seen: [Reading], direction: Direction) -> Int {
  seen.count(reading => reading.direction() == direction)
}

spec fn face_the_least_tested(heading: Angle, braces: [Brace], seen: [Reading]) -> Bool {
  (first, second) = (facing(heading, braces[0]), facing(heading, braces[1]))
  first != second and every other: Direction {
    other == first
      or other == second
      or max(times_faced(seen, first), times_faced(seen, second)) <= times_faced(seen, other)
  }
}

// How many hubs were built with their first blade pointing this way.
fn starts(flown: [Hub], direction: Direction) -> Int {
  flown.count(hub => direction_of(hub.heading) == direction)
}

// Among the directions with the fewest starts, this picks the one that would put the new gaps where
// the fewest have been measured.
fn choose_heading(flown: [Hub], seen: [Reading], blade_count: BladeCount, edit rng: Rng) -> Angle {
  claim every other: Direction { starts(flown, direction_of(result)) <= starts(flown, other) }

  slant = choose_slant(edit rng)
  counts = count_by_direction(seen)
  chosen = shuffled_directions(edit rng).min_by(direction => {
    (starts(flown, direction), familiarity(direction.center + slant, blade_count, counts))
  })

  wrap((chosen else panic("there are no directions")).center + slant)
}

// How many readings there already are in the directions that an even hub's gaps would face.
fn familiarity(heading: Int, blade_count: BladeCount, counts: [Int]) -> Int {
  var total = 0
  for gap in 0..blade_count {
    middle = wrap(heading + (2 * gap + 1) * full_turn / (2 * blade_count))
    total += counts[Int(direction_of(middle))]
  }

  total
}

// The braces face the two directions in which the fewest have been measured.
fn choose_braces(heading: Angle, seen: [Reading], edit rng: Rng) -> [Brace; 2] {
  claim face_the_least_tested(heading, result, seen)
  claim every brace in result { brace.opening == folded < brace.requested }

  facings = least_faced_first(seen, edit rng)
  sharp = choose_sharp_angle(edit rng)
  blunt = 180 * degree - choose_sharp_angle(edit rng)
  [
    brace_facing(facings[0], heading, sharp, edit rng),
    brace_facing(facings[1], heading, blunt, edit rng),
  ]
}

fn least_faced_first(seen: [Reading], edit rng: Rng) -> List<Direction> {
  claim is_permutation(result, Direction.all)
  claim result[0] != result[1]
  claim every other: Direction {
    other == result[0]
      or times_faced(seen, result[0]) <= times_faced(seen, result[1]) <= times_faced(seen, other)
  }

  counts = count_by_direction(seen)
  shuffled_directions(edit rng).sorted_by(direction => counts[Int(direction)])
}

fn brace_facing(direction: Direction, heading: Angle, requested: Opening, edit rng: Rng) -> Brace {
  claim facing(heading, result) == direction
  claim result.requested == requested and result.opening == folded

  middle = direction.center + choose_slant(edit rng) - heading
  Brace { root: wrap(middle - requested / 2), requested, opening: folded }
}

fn choose_sharp_angle(edit rng: Rng) -> Opening {
  claim 20 * degree <= result <= 80 * degree

  sharp_degrees[rng.below(sharp_degrees.size)] * degree
}

// How far to lean from a direction's center. Without this, the screen's edges would be a guide.
fn choose_slant(edit rng: Rng) -> Int {
  claim -half_width <= result < half_width

  rng.below(2 * half_width) - half_width
}

fn shuffled_directions(edit rng: Rng) -> List<Direction> {
  claim is_permutation(result, Direction.all)

  var all: List<Direction> = Direction.all
  rng.shuffle(edit all)
  all
}

fn count_by_direction(seen: [Reading]) -> List<Int> {
  claim every direction: Direction { result[Int(direction)] == times_faced(seen, direction) }

  Direction.all.map(direction => Int(seen.count(reading => reading.direction() == direction)))
}
