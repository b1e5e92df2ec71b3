// The test flight: off the lawn, through a line of hoops, and down again. Lengths are in the
// picture's units, and heights are above the ground.
import math { tau }
import ./angles { full_turn }
import ./balance
import ./hub { Hub }
import ./marks

pub const course_seconds = 14.0
pub const speed = 260.0
pub const hoop_radius = 46.0
pub const lowest = 110.0
pub const highest = 410.0

// One press of a key moves the aim this far, and each hoop is a whole number of presses up.
pub const aim_step = 75.0

const takeoff_seconds = 1.0
const landing_seconds = 12.0
const widest_wobble = 130.0
const widest_rattle = 9.0

// The craft lurches by `wobble` once in each swing of its heavy side. Mistakes that cancel cause
// no wobble, so it also judders by `rattle`, which grows with every miss.
pub data Shake { wobble: F64, rattle: F64 }

pub fn shake_of(hub: Hub) -> Shake {
  grams = F64(balance.imbalance(hub).grams)
  earned = marks.marks(hub)
  points_lost = F64(2 * marks.perfect - earned.evenness - earned.braces)

  // Both level off, so that the worst of hubs still stays in the picture.
  Shake {
    wobble: widest_wobble * grams / (grams + 160.0),
    rattle: widest_rattle * points_lost / (points_lost + 60.0),
  }
}

pub type Outcome = ahead | cleared | missed
pub data Hoop { distance: F64, height: F64, outcome: Outcome = :ahead }

// `cruise` is the height that the craft would have if it didn't shake. It follows `aim`.
pub data Flight {
  shake: Shake,
  hoops: List<Hoop>,
  seconds: F64 = 0.0,
  aim: F64 = lowest + 2.0 * aim_step,
  cruise: F64 = 0.0,
}

pub fn Flight.new(hub: Hub) -> Flight {
  var hoops = List<Hoop>()
  for i, steps_up in [2.0, 3.0, 1.0, 2.0, 4.0, 2.0] {
    hoops.push(Hoop { distance: 520.0 + 420.0 * F64(i), height: lowest + steps_up * aim_step })
  }

  Flight { shake: shake_of(hub), hoops }
}

pub fn Flight.steer(edit self, height: F64) { @aim = height.clamp(lowest, highest) }

pub fn Flight.advance(edit self, seconds: F64) {
  @seconds = min(@seconds + seconds, course_seconds)
  is_aloft = takeoff_seconds < @seconds < landing_seconds
  goal = if is_aloft { @aim } else { 0.0 }
  @cruise += (goal - @cruise) * (1.0 - (-3.0 * seconds).exp())

  (distance, height) = (@distance(), @height())
  for edit hoop in @hoops {
    if hoop.outcome == :ahead and hoop.distance <= distance {
      hoop.outcome = if (height - hoop.height).abs() <= hoop_radius { :cleared } else { :missed }
    }
  }
}

pub fn Flight.is_over(self) -> Bool { @seconds >= course_seconds }
pub fn Flight.hoops_cleared(self) -> Int { @hoops.count(hoop => hoop.outcome == :cleared) }

pub const course_length = speed * (landing_seconds - takeoff_seconds)

// The craft takes a second to get up to speed, and a second to stop.
pub fn Flight.distance(self) -> F64 {
  speed * (eased(@seconds - takeoff_seconds) - eased(@seconds - landing_seconds))
}

fn eased(seconds: F64) -> F64 {
  if seconds < 1.0 { max(seconds, 0.0).powi(2) / 2.0 } else { seconds - 0.5 }
}

// The ground holds the craft still, so the wobble comes on as it climbs.
fn Flight.wobble(self) -> F64 { @shake.wobble * min(@cruise / widest_wobble, 1.0) }
fn Flight.swing(self) -> F64 { tau * 1.1 * @seconds }

// How far the rotor has turned. The heavy side comes round once in each turn.
pub fn Flight.spin(self) -> Int { (@swing() / tau * F64(full_turn)).to_int_clamped() }

pub fn Flight.height(self) -> F64 { @cruise + @wobble() * @swing().sin() }
pub fn Flight.tilt_degrees(self) -> F64 { -0.3 * @wobble() * @swing().cos() }

// It's too quick to steer against, so it doesn't count toward the hoops.
pub fn Flight.judder(self) -> F64 { @shake.rattle * (tau * 9.0 * @seconds).sin() }
