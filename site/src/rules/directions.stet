// The eight directions that angles are sorted into. Each has a petal on the flower.
import ./angles { Angle, degree, distance }

pub const half_width = 45 * degree / 2

pub table Family | label: Str {
  upright        | "near upright"
  diagonal       | "near a diagonal"
  level          | "near level"
}

pub table Direction | center: Angle | family: Family | label: Str {
  up                | 0             | :upright       | "up"
  up_right          | 450           | :diagonal      | "up-right"
  right             | 900           | :level         | "right"
  down_right        | 1350          | :diagonal      | "down-right"
  down              | 1800          | :upright       | "down"
  down_left         | 2250          | :diagonal      | "down-left"
  left              | 2700          | :level         | "left"
  up_left           | 3150          | :diagonal      | "up-left"
}

// An angle that's halfway between two directions goes to the clockwise one.
pub fn direction_of(bearing: Angle) -> Direction {
  claim every other: Direction {
    distance(bearing, result.center) <= distance(bearing, other.center)
  }

  Direction.all[angles.wrap(bearing + half_width) / (2 * half_width)]
}

expect direction_of(3375) == :up and direction_of(224) == :up and direction_of(225) == :up_right
expect direction_of(2000) == :down and direction_of(3374) == :up_left
