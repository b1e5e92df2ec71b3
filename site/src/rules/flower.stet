// Sums up the readings for each petal of the flower, and for each family of petals.
import ./directions { Direction, Family, is_near }
import ./readings { Reading }

// With fewer readings than this, any pattern could be luck.
pub const fewest_for_habit = 6

const most_dots = 200

// `typical` is the median error, so that one wild hub can't bend a petal for good.
pub data Tally { count: Size, stretched: Size, squeezed: Size, typical: Int? }

pub type Habit = unknown | mixed | squeezes | stretches

// The readings that are drawn one by one. `all` has the oldest first.
pub fn dots(all: [Reading]) -> [Reading] {
  claim result.size == min(all.size, 200)
  claim every age in 1..=result.size { result[result.size - age] == all[all.size - age] }

  all[max(all.size - most_dots, 0)..]
}

pub fn petal(all: [Reading], direction: Direction) -> Tally {
  claim result.count == all.count(it => it.direction() == direction)
  claim result.stretched == all.count(it => it.direction() == direction and it.error > 0)
  claim result.squeezed == all.count(it => it.direction() == direction and it.error < 0)
  claim is_median(result.typical, all.filter(it => it.direction() == direction).map(it => it.error))

  tally(all.filter(it => it.direction() == direction))
}

pub fn family(all: [Reading], family: Family) -> Tally {
  claim result.count == all.count(it => is_near(it.bearing, family))
  claim result.stretched == all.count(it => is_near(it.bearing, family) and it.error > 0)
  claim result.squeezed == all.count(it => is_near(it.bearing, family) and it.error < 0)
  claim is_median(result.typical, all.filter(it => is_near(it.bearing, family)).map(it => it.error))

  // The figure that's printed under a habit never leans the other way.
  claim if result.habit() == :stretches { (result.typical else 0) > 0 }
  claim if result.habit() == :squeezes { (result.typical else 0) < 0 }

  tally(all.filter(it => it.direction().family == family))
}

fn tally(group: [Reading]) -> Tally {
  claim if 2 * result.stretched > result.count { (result.typical else 0) > 0 }
  claim if 2 * result.squeezed > result.count { (result.typical else 0) < 0 }

  Tally {
    count: group.size,
    stretched: group.count(it => it.error > 0),
    squeezed: group.count(it => it.error < 0),
    typical: median(group.map(it => it.error)),
  }
}

// No more than half of the errors lie on either side of it.
spec fn is_median(typical: Int?, errors: [Int]) -> Bool {
  middle = typical else return errors.is_empty()
  not errors.is_empty()
    and 2 * errors.count(error => error < middle) <= errors.size
    and 2 * errors.count(error => error > middle) <= errors.size
}

fn median(errors: [Int]) -> Int? {
  claim (result is none) == errors.is_empty()
  claim is_median(result, errors)

  // A petal is long only if something in it was stretched, and short only if something was
  // squeezed.
  claim if result is some(middle) {
    errors.any(error => error <= middle) and errors.any(error => error >= middle)
  }

  if errors.is_empty() { return none }
  sorted = errors.sorted()
  (sorted[(sorted.size - 1) / 2] + sorted[sorted.size / 2]) / 2
}

// This is a sign test. One side's lead has to be two standard deviations more than tossing a coin
// would give it.
pub fn Tally.habit(self) -> Habit {
  // Nobody is told of a habit that most of their angles don't show.
  claim if result == :stretches { 2 * @stretched > @count }
  claim if result == :squeezes { 2 * @squeezed > @count }

  // Six angles are enough to judge by, and are a habit if they all lean one way.
  claim (result == :unknown) == (@count < 6)
  claim if @stretched == @count >= 6 { result == :stretches }
  claim if @squeezed == @count >= 6 and @stretched == 0 { result == :squeezes }

  if @count < fewest_for_habit { return :unknown }
  if @is_clear_lead(@stretched) { return :stretches }
  if @is_clear_lead(@squeezed) { return :squeezes }
  :mixed
}

fn Tally.is_clear_lead(self, votes: Size) -> Bool {
  lead = 2 * votes - @count
  lead > 0 and lead * lead >= 4 * @count
}
