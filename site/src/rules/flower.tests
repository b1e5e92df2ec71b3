import ./angles { Angle }

fn readings_at(bearing: Angle, errors: [Int]) -> List<Reading> {
  errors.map(error => Reading { part: :gap, bearing, error })
}

fn habit_of(wide: Size, narrow: Size, exact: Size = 0) -> Habit {
  errors = List.filled(wide, 10) + List.filled(narrow, -10) + List.filled(exact, 0)
  tally(readings_at(0, errors)).habit()
}

expect median([]) is none and median([7]) == 7 and median([40, -10, 900, 20]) == 30

expect habit_of(5, 0) == :unknown and habit_of(5, 1) == :mixed
expect habit_of(6, 0) == :leans_wide and habit_of(8, 0) == :leans_wide
expect habit_of(9, 0) == :stretches

expect habit_of(2, 14) == :squeezes and habit_of(3, 13) == :leans_narrow
expect habit_of(4, 12) == :leans_narrow and habit_of(5, 11) == :mixed

// Exact angles count against both sides.
expect habit_of(0, 6, exact: 20) == :mixed
expect habit_of(65, 0, exact: 35) == :stretches and habit_of(64, 0, exact: 36) == :leans_wide
expect habit_of(60, 0, exact: 40) == :leans_wide and habit_of(59, 0, exact: 41) == :mixed

// Two standard deviations of a hundred tosses are ten heads more than half, and three are fifteen.
expect habit_of(60, 40) == :leans_wide and habit_of(59, 41) == :mixed
expect habit_of(40, 60) == :leans_narrow and habit_of(41, 59) == :mixed
expect habit_of(35, 65) == :squeezes and habit_of(36, 64) == :leans_narrow

test "a petal has its own direction's readings, and a family has those of all its petals" {
  all = readings_at(3500, [-20, 0, -900]) + readings_at(1800, [50]) + readings_at(400, [30])
  expect petal(all, :up) == Tally { count: 3, stretched: 0, squeezed: 2, typical: -20 }
  expect petal(all, :left) == Tally { count: 0, stretched: 0, squeezed: 0, typical: none }
  expect family(all, :upright) == Tally { count: 4, stretched: 1, squeezed: 2, typical: -10 }
  expect family(all, :diagonal).typical == 30
}

test "no more than half of the errors lie on either side of the median" (numbers: List<i16>) {
  errors = numbers.map(number => Int(number))
  middle = median(errors) else return
  expect 2 * errors.count(error => error < middle) <= errors.size
  expect 2 * errors.count(error => error > middle) <= errors.size
}
