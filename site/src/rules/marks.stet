// A hub's marks. Evenness adds up the size of every gap's miss, so nothing can cancel there, as it
// can in balance.
import ./angles { Angle, degree, full_turn }
import ./balance
import ./hub { Brace, Hub, is_even }

pub const perfect = 100

// What a degree of average miss costs. Naming an angle is harder than matching its neighbors.
pub const points_per_gap_degree = 5
pub const points_per_brace_degree = 3
pub const grams_per_point = 4

pub type Mark = Int where 0 <= it <= perfect
pub data Marks { evenness: Mark, balance: Mark, braces: Mark, overall: Mark }

pub fn marks(hub: Hub) -> Marks {
  // A perfect mark needs every gap even and every brace exact, however well the hub balances.
  claim if result.overall == perfect {
    (every gap in hub.gaps() { is_even(gap, hub.blades.size) })
      and (every brace in hub.braces { brace.opening == brace.requested })
      and result.balance == perfect
  }

  // Good balance can't make up more than half of what evenness lost.
  claim 2 * result.overall <= perfect + result.evenness

  evenness = evenness_mark(hub)
  balance = max(0, perfect - balance.imbalance(hub).grams / grams_per_point)
  braces = braces_mark(hub.braces)
  Marks { evenness, balance, braces, overall: (2 * evenness + balance + braces) / 4 }
}

pub proof fn turning_changes_no_mark(hub: Hub, by: Angle) {
  claim marks(hub.turned(by)) == marks(hub)
  claim hub.turned(by).gaps() == hub.gaps()
}

fn evenness_mark(hub: Hub) -> Mark {
  claim (result == perfect) == (every gap in hub.gaps() { is_even(gap, hub.blades.size) })

  count = hub.blades.size
  misses = hub.gaps().map(gap => (gap * count - full_turn).abs() / count)
  mark_for(misses, points_per_gap_degree)
}

fn braces_mark(braces: [Brace]) -> Mark {
  require not braces.is_empty()
  claim (result == perfect) == (every brace in braces { brace.opening == brace.requested })

  mark_for(braces.map(brace => brace.error().abs()), points_per_brace_degree)
}

// The loss is rounded up, so that the smallest miss costs a point.
fn mark_for(misses: [Int], points_per_degree: Int) -> Mark {
  require not misses.is_empty() and points_per_degree > 0
  require every miss in misses { miss >= 0 }
  claim (result == perfect) == (every miss in misses { miss == 0 })

  max(0, perfect - (misses.sum() * points_per_degree).ceil_div(misses.size * degree))
}
