// Judges whether the player's marks have changed, by comparing their first flights with their
// latest.
import ./hub { BladeCount, Hub }
import ./marks { Mark }

// This many flights are taken from each end.
pub const sample_size = 10
pub const fewest_for_verdict = 2 * sample_size

// Of the 100 pairs, this many have to go one way.
const convincing_pairs = 85

pub type Measure = overall | evenness | balance | braces
pub type Change = improved | slipped | unclear

// A median can fall halfway between two marks, so it's kept in half points.
pub data Verdict { change: Change, first_halves: Int, latest_halves: Int }

// The marks of the flights that have this many blades, in the order that they flew.
pub fn series(hubs: [Hub], blade_count: BladeCount, measure: Measure) -> List<Mark> {
  spec counted = hubs.filter(hub => hub.blades.size == blade_count)
  claim result.size == counted.size
  claim every i, hub in counted {
    (measure != :overall or result[i] == marks.marks(hub).overall)
      and (measure != :evenness or result[i] == marks.marks(hub).evenness)
      and (measure != :balance or result[i] == marks.marks(hub).balance)
      and (measure != :braces or result[i] == marks.marks(hub).braces)
  }

  hubs.filter(hub => hub.blade_count() == blade_count).map(hub => mark_of(hub, measure))
}

fn mark_of(hub: Hub, measure: Measure) -> Mark {
  earned = marks.marks(hub)
  match measure {
    :overall => earned.overall
    :evenness => earned.evenness
    :balance => earned.balance
    :braces => earned.braces
  }
}

// It's none while it's too early to say. `earned` has the oldest first.
pub fn judge(earned: [Mark]) -> Verdict? {
  claim (result is none) == (earned.size < 20)
  claim if result is some(verdict) {
    (first, latest) = (earned[..10], earned[earned.size - 10..])
    (verdict.change == :improved) == (pairs_won(latest, first) >= 85)
      and (verdict.change == :slipped) == (pairs_won(first, latest) >= 85)
      and is_median(verdict.first_halves, first)
      and is_median(verdict.latest_halves, latest)
  }

  // The medians that are printed under a verdict always bear it out.
  claim if result is some(verdict) {
    (verdict.change != :improved or verdict.latest_halves > verdict.first_halves)
      and (verdict.change != :slipped or verdict.latest_halves < verdict.first_halves)
  }

  if earned.size < fewest_for_verdict { return none }
  (first, latest) = (earned[..sample_size], earned[earned.size - sample_size..])
  (has_risen, has_fallen) = (outdoes(latest, first), outdoes(first, latest))
  change: Change = if has_risen { :improved } else if has_fallen { :slipped } else { :unclear }
  Verdict { change, first_halves: median_in_halves(first), latest_halves: median_in_halves(latest) }
}

// Of all the ways to pair one of `ours` with one of `theirs`, in how many ours is higher.
spec fn pairs_won(ours: [Mark], theirs: [Mark]) -> Int {
  ours.sum(our => theirs.count(their => our > their))
}

// Whether `halves` is halfway between the middle two of ten marks.
spec fn is_median(halves: Int, ten: [Mark]) -> Bool { halves == ten.sorted()[4] + ten.sorted()[5] }

fn outdoes(ours: [Mark], theirs: [Mark]) -> Bool {
  require ours.size == sample_size and theirs.size == sample_size
  claim result == (pairs_won(ours, theirs) >= 85)
  claim if result { ours.sorted()[4] > theirs.sorted()[5] }

  // Otherwise our lower five would win none of their 25 pairs with their upper five.
  spec line = theirs.sorted()[5]
  proof half_lie_each_side(ours, line)
  proof half_lie_each_side(theirs, line)
  proof low_marks_lose(ours, theirs, line)
  ours.sum(our => Int(theirs.count(their => our > their))) >= convincing_pairs
}

proof fn half_lie_each_side(ten: [Mark], line: Mark) {
  require ten.size == 10
  claim if ten.sorted()[4] <= line { ten.count(mark => mark <= line) >= 5 }
  claim if ten.sorted()[5] >= line { ten.count(mark => mark >= line) >= 5 }

  spec sorted = ten.sorted()
  spec (low, high) = (sorted[..5], sorted[5..])
  count_join(low, high, mark => mark <= line)
  count_join(low, high, mark => mark >= line)
}

// If five of their ten marks reach `line`, each of ours that doesn't pass it loses five pairs.
proof fn low_marks_lose(ours: [Mark], theirs: [Mark], line: Mark) {
  require theirs.size == 10 and theirs.count(their => their >= line) >= 5
  claim pairs_won(ours, theirs) <= 10 * ours.size - 5 * ours.count(our => our <= line)

  if not ours.is_empty() { low_marks_lose(ours[1..], theirs, line) }
}

fn median_in_halves(sample: [Mark]) -> Int {
  sorted = sample.sorted()
  sorted[sample_size / 2 - 1] + sorted[sample_size / 2]
}

// Such as "74.5" or "80".
pub fn halves_text(halves: Int) -> Text { "{halves / 2}{if halves % 2 == 0 { "" } else { ".5" }}" }
