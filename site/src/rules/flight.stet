// The test flight: off the lawn, through a line of hoops, and down again. Lengths are in the
// picture's units, and heights are above the ground.
import math { tau }
import ./angles { Angle, full_turn }
import ./balance { Grams }
import ./hub { Hub }
import ./marks

pub const course_seconds = 14.0
pub const speed = 260.0
pub const hoop_radius = 46.0
pub const lowest = 110.0
pub const highest = 410.0

// One press of a key moves the aim this far, and each hoop is a whole number of presses up.
pub const aim_step = 75.0

const takeoff_seconds = 1.0
const landing_seconds = 12.0
const widest_wobble = 130.0
const widest_rattle = 9.0

// The craft lurches by `wobble` once in each swing of its heavy side. Mistakes that cancel cause
// no wobble, so it also judders by `rattle`, which grows with every miss.
pub data Shake { wobble: F64, rattle: F64 }

pub fn shake_of(hub: Hub) -> Shake {
  claim never panics

  // It wobbles just if the hub is out of balance, and by 130 × g / (g + 160) if that's by g grams.
  spec heavy_by = balance.imbalance(hub).grams
  claim (result.wobble == 0.0) == (heavy_by == 0)
  claim (result.wobble * (F64(heavy_by) + 160.0) - 130.0 * F64(heavy_by)).abs() <= 1e-6
  claim 0.0 <= result.wobble <= 130.0

  // Every mistake shakes it, even one that cancels.
  claim (result.rattle == 0.0)
    == (marks.marks(hub).evenness == 100 and marks.marks(hub).braces == 100)

  earned = marks.marks(hub)
  Shake {
    wobble: wobble_for(balance.imbalance(hub).grams),
    rattle: rattle_for(2 * marks.perfect - earned.evenness - earned.braces),
  }
}

// Both level off, so that the worst of hubs still stays in the picture.
fn wobble_for(grams: Grams) -> F64 { widest_wobble * F64(grams) / (F64(grams) + 160.0) }

fn rattle_for(points_lost: Size) -> F64 {
  claim (result == 0.0) == (points_lost == 0)

  widest_rattle * F64(points_lost) / (F64(points_lost) + 60.0)
}

proof fn wobble_grows(less: Grams, more: Grams) {
  claim if less < more { wobble_for(less) < wobble_for(more) }
}

pub proof fn more_imbalance_wobbles_more(one: Hub, other: Hub) {
  spec (less, more) = (balance.imbalance(one).grams, balance.imbalance(other).grams)
  claim if less < more { shake_of(one).wobble < shake_of(other).wobble }
  claim if less == more { shake_of(one).wobble == shake_of(other).wobble }

  wobble_grows(less, more)
}

pub proof fn turning_changes_no_shake(hub: Hub, by: Angle) {
  claim identical(shake_of(hub.turned(by)), shake_of(hub))
}

pub type Outcome = ahead | cleared | missed
pub data Hoop { distance: F64, height: F64, outcome: Outcome = :ahead }

// `cruise` is the height that the craft would have if it didn't shake. It follows `aim`.
pub type Flight {
  pub readonly shake: Shake,
  pub readonly hoops: List<Hoop>,
  pub readonly seconds: F64 = 0.0,
  pub readonly aim: F64 = lowest + 2.0 * aim_step,
  cruise: F64 = 0.0,
}
  claim 0.0 <= @shake.wobble <= 130.0
  // Neither steering nor time changes how much it shakes.
  claim every method { identical(@shake, old @shake) }

pub fn Flight.new(hub: Hub) -> Flight {
  claim identical(result.shake, shake_of(hub))

  var hoops = List<Hoop>()
  for i, steps_up in [2.0, 3.0, 1.0, 2.0, 4.0, 2.0] {
    hoops.push(Hoop { distance: 520.0 + 420.0 * F64(i), height: lowest + steps_up * aim_step })
  }

  Flight { shake: shake_of(hub), hoops }
}

pub fn Flight.steer(edit self, height: F64) { @aim = height.clamp(lowest, highest) }

pub fn Flight.advance(edit self, seconds: F64) {
  @seconds = min(@seconds + seconds, course_seconds)
  is_aloft = takeoff_seconds < @seconds < landing_seconds
  goal = if is_aloft { @aim } else { 0.0 }
  @cruise += (goal - @cruise) * (1.0 - (-3.0 * seconds).exp())

  (distance, height) = (@distance(), @height())
  for edit hoop in @hoops {
    if hoop.outcome == :ahead and hoop.distance <= distance {
      hoop.outcome = if (height - hoop.height).abs() <= hoop_radius { :cleared } else { :missed }
    }
  }
}

pub fn Flight.is_over(self) -> Bool { @seconds >= course_seconds }
pub fn Flight.hoops_cleared(self) -> Int { @hoops.count(hoop => hoop.outcome == :cleared) }

pub const course_length = speed * (landing_seconds - takeoff_seconds)

// The craft takes a second to get up to speed, and a second to stop.
pub fn Flight.distance(self) -> F64 {
  speed * (eased(@seconds - takeoff_seconds) - eased(@seconds - landing_seconds))
}

fn eased(seconds: F64) -> F64 {
  if seconds < 1.0 { max(seconds, 0.0).powi(2) / 2.0 } else { seconds - 0.5 }
}

// The ground holds the craft still, so the wobble comes on as it climbs.
fn Flight.wobble(self) -> F64 {
  claim if 130.0 <= @cruise <= highest { result == @shake.wobble }
  claim if 0.0 <= @cruise <= highest { 0.0 <= result <= @shake.wobble + 1e-9 }

  @shake.wobble * min(@cruise / widest_wobble, 1.0)
}

fn Flight.swing(self) -> F64 { tau * 1.1 * @seconds }

// How far the rotor has turned. The heavy side comes round once in each turn.
pub fn Flight.spin(self) -> Int { (@swing() / tau * F64(full_turn)).to_int_clamped() }

pub fn Flight.height(self) -> F64 { @cruise + @wobble() * @swing().sin() }
pub fn Flight.tilt_degrees(self) -> F64 { -0.3 * @wobble() * @swing().cos() }

// It's too quick to steer against, so it doesn't count toward the hoops.
pub fn Flight.judder(self) -> F64 { @shake.rattle * (tau * 9.0 * @seconds).sin() }
