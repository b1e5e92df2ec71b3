// Sums up the readings for each petal of the flower, and for each family of petals.
import ./directions { Direction, Family, is_near }
import ./readings { Reading }

// With fewer readings than this, any pattern could be luck.
pub const fewest_for_habit = 6

// How many standard deviations of a tossed coin one side has to lead by.
const leaning_bar = 2
const habit_bar = 3

const most_dots = 200

// `typical` is the median error, so that one wild hub can't bend a petal for good.
pub type Tally {
  pub readonly count: Size,
  pub readonly stretched: Size,
  pub readonly squeezed: Size,
  pub readonly typical: Int?,
}
  // No angle is both too wide and too narrow.
  claim @stretched + @squeezed <= @count

pub type Habit = unknown | mixed | leans_narrow | leans_wide | squeezes | stretches

// The readings that are drawn one by one. `all` has the oldest first.
pub fn dots(all: [Reading]) -> [Reading] {
  claim result.size == min(all.size, 200)
  claim every age in 1..=result.size { result[result.size - age] == all[all.size - age] }

  all[max(all.size - most_dots, 0)..]
}

pub fn petal(all: [Reading], direction: Direction) -> Tally {
  claim result.count == all.count(it => it.direction() == direction)
  claim result.stretched == all.count(it => it.direction() == direction and it.error > 0)
  claim result.squeezed == all.count(it => it.direction() == direction and it.error < 0)
  claim is_median(result.typical, all.filter(it => it.direction() == direction).map(it => it.error))

  tally(all.filter(it => it.direction() == direction))
}

pub fn family(all: [Reading], family: Family) -> Tally {
  claim result.count == all.count(it => is_near(it.bearing, family))
  claim result.stretched == all.count(it => is_near(it.bearing, family) and it.error > 0)
  claim result.squeezed == all.count(it => is_near(it.bearing, family) and it.error < 0)
  claim is_median(result.typical, all.filter(it => is_near(it.bearing, family)).map(it => it.error))

  // The figure that's printed under a habit or a leaning never points the other way.
  claim if result.habit() is :stretches | :leans_wide { (result.typical else 0) > 0 }
  claim if result.habit() is :squeezes | :leans_narrow { (result.typical else 0) < 0 }

  tally(all.filter(it => it.direction().family == family))
}

fn tally(group: [Reading]) -> Tally {
  // These follow from `is_median`. They stay to keep the proof of `family`'s last two claims quick
  // and steady.
  claim if 2 * result.stretched > result.count { (result.typical else 0) > 0 }
  claim if 2 * result.squeezed > result.count { (result.typical else 0) < 0 }

  Tally {
    count: group.size,
    stretched: group.count(it => it.error > 0),
    squeezed: group.count(it => it.error < 0),
    typical: median(group.map(it => it.error)),
  }
}

// No more than half of the errors lie on either side of it.
spec fn is_median(typical: Int?, errors: [Int]) -> Bool {
  middle = typical else return errors.is_empty()
  not errors.is_empty()
    and 2 * errors.count(error => error < middle) <= errors.size
    and 2 * errors.count(error => error > middle) <= errors.size
}

fn median(errors: [Int]) -> Int? {
  claim is_median(result, errors)

  if errors.is_empty() { return none }
  sorted = errors.sorted()
  (sorted[(sorted.size - 1) / 2] + sorted[sorted.size / 2]) / 2
}

// This is a sign test, with a lower bar for a leaning than for a habit.
pub fn Tally.habit(self) -> Habit {
  // Six angles are enough to judge by. Each lead then gets the highest grade that it earns.
  claim (result == :unknown) == (@count < 6)
  claim if @count >= 6 {
    (result == :stretches) == leads_by(3, @stretched, @count)
      and (result == :squeezes) == leads_by(3, @squeezed, @count)
      and (result is :stretches | :leans_wide) == leads_by(2, @stretched, @count)
      and (result is :squeezes | :leans_narrow) == leads_by(2, @squeezed, @count)
  }

  if @count < fewest_for_habit { return :unknown }
  if @clears(habit_bar, @stretched) { return :stretches }
  if @clears(leaning_bar, @stretched) { return :leans_wide }
  if @clears(habit_bar, @squeezed) { return :squeezes }
  if @clears(leaning_bar, @squeezed) { return :leans_narrow }
  :mixed
}

// Whether one side of n angles, less all the others, comes to `roots` times √n or more.
spec fn leads_by(roots: Int, side: Int, n: Int) -> Bool {
  others = n - side
  side > others and (side - others) * (side - others) >= roots * roots * n
}

fn Tally.clears(self, bar: Int, votes: Size) -> Bool {
  lead = 2 * votes - @count
  lead > 0 and lead * lead >= bar * bar * @count
}
