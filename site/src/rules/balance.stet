// How lopsided a hub is. Each blade pulls outward as it spins, and pulls that face each other
// cancel. A brace is counterweighted for the angle that was asked for, so it pulls only by as much
// as it misses that.
import ./angles { Angle, in_degrees }
import ./hub { Brace, Hub }

const blade_grams = 500.0
const brace_grams = 200.0

pub type Grams = Int where 0 <= it <= 1_000_000

// What's left of all the pulls. Like the hub's parts, `toward` is measured from its first blade.
pub data Imbalance { grams: Grams, toward: Angle }

data Pull { up: F64 = 0.0, right: F64 = 0.0 }

fn Pull.add(edit self, grams: F64, toward: Int) {
  radians = in_degrees(toward).to_radians()
  @up += grams * radians.cos()
  @right += grams * radians.sin()
}

pub fn imbalance(hub: Hub) -> Imbalance { combine(hub.blades, hub.braces) }

// This isn't given the hub's heading, so not even a rounding error can depend on that.
fn combine(blades: [Angle], braces: [Brace]) -> Imbalance {
  var pull = Pull {}
  for blade in blades { pull.add(blade_grams, blade) }
  for brace in braces {
    pull.add(brace_grams, brace.root + brace.opening)
    pull.add(-brace_grams, brace.root + brace.requested)
  }

  Imbalance {
    grams: pull.up.hypot(pull.right).round().to_int_clamped(0, 1_000_000),
    toward: angles.toward(pull.right, pull.up),
  }
}
