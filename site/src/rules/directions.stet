// The eight directions that angles are sorted into. Each has a petal on the flower.
import ./angles { Angle, degree, distance }

pub const half_width = 45 * degree / 2

pub table Family | label: Str {
  upright        | "near upright"
  diagonal       | "near a diagonal"
  level          | "near level"
}

pub table Direction | center: Angle | family: Family | label: Str {
  up                | 0             | :upright       | "up"
  up_right          | 450           | :diagonal      | "up-right"
  right             | 900           | :level         | "right"
  down_right        | 1350          | :diagonal      | "down-right"
  down              | 1800          | :upright       | "down"
  down_left         | 2250          | :diagonal      | "down-left"
  left              | 2700          | :level         | "left"
  up_left           | 3150          | :diagonal      | "up-left"
}

// Whether a bearing is in a family, judged by the lines on the screen and not by the table above.
pub spec fn is_near(bearing: Angle, family: Family) -> Bool {
  past_upright = bearing % 1800
  match family {
    :upright => past_upright < 225 or past_upright >= 1575
    :level => 675 <= past_upright < 1125
    :diagonal => 225 <= past_upright < 675 or 1125 <= past_upright < 1575
  }
}

// An angle that's halfway between two directions goes to the clockwise one.
pub fn direction_of(bearing: Angle) -> Direction {
  claim every other: Direction {
    distance(bearing, result.center) <= distance(bearing, other.center)
  }

  claim every family: Family { (result.family == family) == is_near(bearing, family) }

  Direction.all[angles.wrap(bearing + half_width) / (2 * half_width)]
}

expect direction_of(3375) == :up and direction_of(224) == :up and direction_of(225) == :up_right
expect direction_of(2000) == :down and direction_of(3374) == :up_left

test "each direction is named for the way that it points" {
  bearings: List<Angle> = [0, 450, 900, 1350, 1800, 2250, 2700, 3150]
  expect bearings.map(bearing => direction_of(bearing).label).join(" ")
    == "up up-right right down-right down down-left left up-left"
}
