// Angles are whole tenths of a degree, which is just what the page prints unless it's asked for
// whole degrees. They run clockwise, and 0 points straight up.
pub const degree = 10
pub const half_turn = 180 * degree
pub const full_turn = 360 * degree

pub type Angle = Int where 0 <= it < full_turn

// The angle that's reached by turning this far from 0, either way and any number of times round.
pub fn wrap(tenths: Int) -> Angle {
  claim (tenths - result) % full_turn == 0

  tenths.floor_mod(full_turn)
}

// How far apart two angles are, by the shorter way round.
pub fn distance(a: Angle, b: Angle) -> Int {
  claim 0 <= result <= half_turn
  claim wrap(a + result) == b or wrap(b + result) == a

  min(wrap(a - b), wrap(b - a))
}

pub fn in_degrees(tenths: Int) -> F64 { F64(tenths) / F64(degree) }

// The direction of a point that's this far to the right and this far up.
pub fn toward(right: F64, up: F64) -> Angle {
  tenths = right.atan2(up).to_degrees() * F64(degree)
  wrap(tenths.round().to_int_clamped(-half_turn, half_turn))
}
