// A hub's marks. Evenness adds up the size of every gap's miss, so nothing can cancel there, as it
// can in balance.
import ./angles { Angle, degree, full_turn }
import ./balance
import ./hub { BladeCount, Brace, Hub, braces_per_hub, is_even }

pub const perfect = 100

// What a degree of average miss costs. Naming an angle is harder than matching its neighbors.
pub const points_per_gap_degree = 5
pub const points_per_brace_degree = 3
pub const grams_per_point = 4

pub type Mark = Int where 0 <= it <= perfect
pub data Marks { evenness: Mark, balance: Mark, braces: Mark, overall: Mark }

pub fn marks(hub: Hub) -> Marks {
  // Every hub can be marked, even an odd one that's read from storage.
  claim never panics

  // A perfect mark needs every gap even and every brace exact, however well the hub balances.
  claim if result.overall == perfect {
    (every gap in hub.gaps() { is_even(gap, hub.blades.size) })
      and (every brace in hub.braces { brace.opening == brace.requested })
      and result.balance == perfect
  }

  // Good balance can't make up more than half of what evenness lost.
  claim 2 * result.overall <= perfect + result.evenness

  // A degree of average miss costs 5 points of evenness, or 3 for the braces.
  claim is_mark_for(result.evenness, 5 * total_miss(hub.gaps()), hub.blades.size)
  claim is_mark_for(
    result.braces,
    3 * hub.braces.sum(brace => (brace.opening - brace.requested).abs()),
    2,
  )

  // Balance loses a point for each whole 4 g, and the overall mark counts evenness twice.
  spec grams = balance.imbalance(hub).grams
  claim if grams < 400 { 0 <= grams - 4 * (100 - result.balance) < 4 } else { result.balance == 0 }
  claim 0 <= 2 * result.evenness + result.balance + result.braces - 4 * result.overall < 4

  evenness = evenness_mark(hub)
  balance = max(0, perfect - balance.imbalance(hub).grams / grams_per_point)
  braces = braces_mark(hub.braces)
  Marks { evenness, balance, braces, overall: (2 * evenness + balance + braces) / 4 }
}

// The highest overall mark among the hubs with this many blades.
pub fn best(hubs: [Hub], blade_count: BladeCount) -> Mark? {
  claim (result is none) == (every hub in hubs { hub.blades.size != blade_count })
  claim if result is some(top) {
    (any hub in hubs { hub.blades.size == blade_count and marks(hub).overall == top })
      and every hub in hubs { hub.blades.size != blade_count or marks(hub).overall <= top }
  }

  hubs.filter(hub => hub.blade_count() == blade_count).map(hub => marks(hub).overall).max()
}

pub proof fn turning_changes_no_mark(hub: Hub, by: Angle) {
  claim marks(hub.turned(by)) == marks(hub)
  claim hub.turned(by).gaps() == hub.gaps()
}

// The order of the gaps changes the balance, but neither that nor the braces can change evenness.
pub proof fn evenness_depends_on_the_gaps_alone(one: Hub, other: Hub) {
  require is_permutation(one.gaps(), other.gaps())
  claim marks(one).evenness == marks(other).evenness
}

// That's so whichever way each gap misses, so making errors cancel never pays.
pub proof fn larger_misses_never_earn_more(near: Hub, far: Hub) {
  spec count = near.blades.size

  require far.blades.size == count
  require every i in 0..count {
    (near.gaps()[i] * count - 3600).abs() <= (far.gaps()[i] * count - 3600).abs()
  }

  claim marks(far).evenness <= marks(near).evenness

  prove total_miss(near.gaps()) <= total_miss(far.gaps())
}

// How far all the gaps are from an equal share, each in whole tenths of a degree.
spec fn total_miss(gaps: [Int]) -> Int {
  gaps.sum(gap => (gap * gaps.size - 3600).abs() / gaps.size)
}

// Whether `mark` is the best one that pays for the average of `count` losses, which total `tenths`
// of a point.
spec fn is_mark_for(mark: Mark, tenths: Int, count: Int) -> Bool {
  paid = (100 - mark) * 10 * count
  (mark == 0 or paid >= tenths) and paid - 10 * count < tenths
}

fn evenness_mark(hub: Hub) -> Mark {
  claim (result == perfect) == (every gap in hub.gaps() { is_even(gap, hub.blades.size) })
  claim is_mark_for(result, 5 * total_miss(hub.gaps()), hub.blades.size)

  count = hub.blades.size
  misses = hub.gaps().map(gap => (gap * count - full_turn).abs() / count)
  mark_for(misses, points_per_gap_degree)
}

fn braces_mark(braces: [Brace]) -> Mark {
  require braces.size == braces_per_hub
  claim (result == perfect) == (every brace in braces { brace.opening == brace.requested })

  mark_for(braces.map(brace => brace.error().abs()), points_per_brace_degree)
}

// The loss is rounded up, so that the smallest miss costs a point.
fn mark_for(misses: [Int], points_per_degree: Int) -> Mark {
  require not misses.is_empty() and points_per_degree > 0
  require every miss in misses { miss >= 0 }
  proved require misses.size <= 9 and points_per_degree <= perfect
  proved require every miss in misses { miss <= full_turn }
  claim (result == perfect) == (every miss in misses { miss == 0 })
  claim is_mark_for(result, points_per_degree * misses.sum(), misses.size)

  max(0, perfect - (misses.sum() * points_per_degree).ceil_div(misses.size * degree))
}
