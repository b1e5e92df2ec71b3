// A finished hub. Its parts are measured from its first blade, and only `heading` says which way
// the whole thing points.
import json { Json }
import ./angles { Angle, degree, full_turn, half_turn, wrap }

pub type BladeCount = Int where it == 5 or it == 7 or it == 9
pub type Opening = Int where 0 <= it <= half_turn

pub const blade_counts: List<BladeCount> = [5, 7, 9]
pub const braces_per_hub = 2

// A hinge with one arm fixed at `root`. The other swings clockwise from there, by `opening`.
pub data Brace is Json { root: Angle, requested: Opening, opening: Opening }

// It's positive if the brace was opened too wide.
pub fn Brace.error(self) -> Int { @opening - @requested }

// Where the swinging arm lies on the hub.
pub fn Brace.arm(self) -> Angle { wrap(@root + @opening) }

// Each hub gets an id as it's dealt, which every copy of it shares.
pub type HubId = Text

// A hub that was saved in the second format has no id, so it goes by all that was dealt, which no
// player can change.
pub fn id_by_deal(heading: Angle, braces: [Brace]) -> HubId {
  "{heading} {braces.map(brace => "{brace.root} {brace.requested}").join(" ")}"
}

pub type Hub {
  pub readonly heading: Angle,
  pub readonly blades: List<Angle>,
  pub readonly braces: List<Brace>,
}
  claim @blades.size == 5 or @blades.size == 7 or @blades.size == 9
  claim @braces.size == braces_per_hub
  // The blades are listed clockwise, from the first.
  claim @blades[0] == 0
  claim every i in 1..@blades.size { @blades[i - 1] <= @blades[i] }

pub Hub is Json

// `others` has every blade but the first, in any order.
pub fn Hub.new(heading: Angle, others: [Angle], braces: [Brace]) -> Hub {
  require others.size == 4 or others.size == 6 or others.size == 8
  require braces.size == braces_per_hub
  claim result.heading == heading and result.braces == braces
  claim is_permutation(result.blades[1..], others)

  var blades: List<Angle> = [0]
  blades.extend(others.sorted())
  Hub { heading, blades, braces }
}

pub fn Hub.blade_count(self) -> BladeCount { @blades.size }

// Which way a part of the hub points on the screen.
pub fn Hub.bearing(self, offset: Angle) -> Angle { wrap(@heading + offset) }

pub fn Hub.turned(self, by: Angle) -> Hub {
  claim result.blades == @blades and result.braces == @braces
  claim every offset: Angle { result.bearing(offset) == wrap(@bearing(offset) + by) }

  Hub { ..self, heading: wrap(@heading + by) }
}

// The gap clockwise of each blade.
pub fn Hub.gaps(self) -> List<Int> {
  claim result.sum() == 360 * degree
  claim result.size == @blades.size
  claim every gap in result { 0 <= gap <= full_turn }
  claim every i, gap in result { wrap(@blades[i] + gap) == @blades[(i + 1) % @blades.size] }

  var gaps = List<Int>()
  for i in 1..@blades.size {
    invariant gaps.sum() == @blades[i - 1]

    gaps.push(@blades[i] - @blades[i - 1])
  }

  gaps.push(full_turn - @blades[@blades.size - 1])
  gaps
}

// The size of an even gap, to the nearest tenth of a degree.
pub fn Hub.even_gap(self) -> Int { full_turn / @blades.size }

// Seven doesn't go into 360, so a gap is even if it's less than a tenth of a degree from its share.
pub spec fn is_even(gap: Int, blades: Int) -> Bool { 3600 - blades < gap * blades < 3600 + blades }

// It's positive if the gap is too wide, and negative if it's too narrow.
pub fn Hub.gap_error(self, gap: Int) -> Int {
  spec count = @blades.size
  claim (result == 0) == is_even(gap, count)
  claim if result > 0 { gap * count > 3600 }
  claim if result < 0 { gap * count < 3600 }

  // It's less than a tenth of a degree from the exact error.
  claim is_even(gap - result, count)

  if (gap * @blades.size - full_turn).abs() < @blades.size { 0 } else { gap - @even_gap() }
}

// Where the blades would be if they were even, and as near as can be to where they are.
pub fn Hub.even_blades(self) -> List<Angle> {
  count = @blades.size
  even = List.filled_by(count, i => i * full_turn / count)
  shift = (@blades.sum() - even.sum()) / count
  even.map(offset => wrap(offset + shift))
}
