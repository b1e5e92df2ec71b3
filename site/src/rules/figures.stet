// How angles are written, and the figures that a report prints. A figure is an angle like any
// other, so 72° is still 720.
import ./angles { Angle, degree, full_turn }
import ./hub { Brace, Hub }

// Each figure is a multiple of `step`.
pub table Precision | label: Str      | step: Int {
  tenths            | "Tenths"        | 1
  whole             | "Whole degrees" | degree
}

// A gap or a brace as it's printed. `miss` is positive if it's too wide.
pub data Figure { size: Int, miss: Int }

// A half goes up.
pub fn Precision.nearest(self, tenths: Int) -> Int {
  claim if self == :tenths { result == tenths }
  claim if self == :whole { result % 10 == 0 and -5 < result - tenths <= 5 }

  (tenths + @step / 2).floor_div(@step) * @step
}

// Such as "51.4°" or "51°". It leaves out the sign, and rounds nothing.
pub fn Precision.size_text(self, figure: Int) -> Text {
  require figure % @step == 0

  size = figure.abs()
  if self == :whole { "{size / degree}°" } else { "{size / degree}.{size % degree}°" }
}

// Such as "−0.3°", "+3°" or "0°".
pub fn Precision.signed_text(self, figure: Int) -> Text {
  sign = if figure > 0 { "+" } else if figure < 0 { "−" } else { "" }
  "{sign}{@size_text(figure)}"
}

// The gap clockwise of each blade.
pub fn of_gaps(hub: Hub, precision: Precision) -> List<Figure> {
  spec gaps = hub.gaps()
  claim never panics
  claim result.size == gaps.size
  claim result.sum(figure => figure.size) == 3600
  claim if precision == :tenths {
    every i, figure in result {
      figure.size == gaps[i] and figure.miss == hub.gap_error(gaps[i])
    }
  }

  claim if precision == :whole {
    result.map(figure => figure.size) == whole_gaps(gaps)
      and every figure in result { figure.size % 10 == 0 and figure.miss % 10 == 0 }
  }

  // Every figure is less than a degree from what was measured.
  claim every i, figure in result {
    (figure.size - gaps[i]).abs() < 10 and (figure.miss - hub.gap_error(gaps[i])).abs() < 10
  }

  claim if gaps.size == 5 {
    every figure in result { figure.miss == figure.size - 720 }
  }

  claim if gaps.size == 9 {
    every figure in result { figure.miss == figure.size - 400 }
  }

  claim if gaps.size == 7 {
    every i, figure in result { -5 < figure.miss - hub.gap_error(gaps[i]) <= 5 }
  }

  // No miss points the wrong way, and an even gap has none.
  claim every i, figure in result {
    (figure.miss <= 0 or hub.gap_error(gaps[i]) > 0)
      and (figure.miss >= 0 or hub.gap_error(gaps[i]) < 0)
  }

  measured = hub.gaps()
  sizes = if precision == :whole { whole_gaps(measured) } else { copy measured }

  // Seven even gaps read as a mix of 51° and 52°, so their misses can't be taken from the figures.
  List.filled_by(sizes.size, i => {
    missed = if sizes.size == 7 { measured[i] } else { sizes[i] }
    Figure { size: sizes[i], miss: precision.nearest(hub.gap_error(missed)) }
  })
}

pub proof fn turning_changes_no_figure(hub: Hub, by: Angle, precision: Precision) {
  claim of_gaps(hub.turned(by), precision) == of_gaps(hub, precision)
}

// Gaps that were rounded one by one might not total 360°. So they're all rounded down, and the
// degrees that are left over go to those that lost the most, earliest first.
fn whole_gaps(gaps: [Int]) -> List<Int> {
  proved require gaps.sum() == full_turn and every gap in gaps { 0 <= gap <= full_turn }
  claim result.size == gaps.size and result.sum() == 3600
  claim every i, size in result { size % 10 == 0 and (size - gaps[i]).abs() < 10 }
  claim are_nearest(result, gaps)

  // Each goes to its nearest degree whenever that makes 360°.
  spec nearest = gaps.map(gap => (gap + 5) / 10 * 10)
  claim if nearest.sum() == 3600 { result == nearest }

  var sizes = gaps.map(gap => gap - gap % degree)
  while sizes.sum() < full_turn {
    invariant sizes.size == gaps.size and sizes.sum() <= full_turn and sizes.sum() % degree == 0
    invariant every i, size in sizes { size % degree == 0 and (size - gaps[i]).abs() < degree }
    invariant are_nearest(sizes, gaps)

    var neediest = 0
    for i in 1..gaps.size {
      invariant 0 <= neediest < gaps.size
      invariant every j in 0..i { gaps[j] - sizes[j] <= gaps[neediest] - sizes[neediest] }

      if gaps[i] - sizes[i] > gaps[neediest] - sizes[neediest] { neediest = i }
    }

    proof some_item_is_short(sizes, gaps)
    prove sizes[neediest] < gaps[neediest]
    sizes[neediest] += degree
  }

  proof some_item_is_short(sizes, nearest)
  proof some_item_is_short(nearest, sizes)
  sizes
}

// Whether no two of `sizes` would come nearer to their gaps if one gave the other a degree.
spec fn are_nearest(sizes: [Int], gaps: [Int]) -> Bool {
  every i in 0..gaps.size {
    every j in 0..gaps.size { (gaps[i] - sizes[i]) - (gaps[j] - sizes[j]) <= 10 }
  }
}

proof fn some_item_is_short(one: [Int], other: [Int]) {
  require one.size == other.size
  claim one == other or one.sum() > other.sum() or any i in 0..one.size { one[i] < other[i] }

  if one.size > 0 {
    some_item_is_short(one[..one.size - 1], other[..one.size - 1])
  }
}

pub fn of_brace(brace: Brace, precision: Precision) -> Figure {
  spec miss = brace.opening - brace.requested
  claim if precision == :tenths { result.size == brace.opening and result.miss == miss }
  claim if precision == :whole { result.size % 10 == 0 and result.miss % 10 == 0 }
  claim -5 < result.size - brace.opening <= 5 and -5 < result.miss - miss <= 5

  // The inventor asks for whole degrees, and then the miss is the figure less what was asked for.
  claim if brace.requested % 10 == 0 { result.miss == result.size - brace.requested }

  Figure { size: precision.nearest(brace.opening), miss: precision.nearest(brace.error()) }
}
