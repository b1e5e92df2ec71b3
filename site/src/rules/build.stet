// A hub that's still on the bench.
import json { Json }
import ./angles { Angle, degree, distance, half_turn, wrap }
import ./hub { BladeCount, Brace, Hub, HubId, Opening, braces_per_hub, id_by_deal }

// Blades that are closer than this overlap, and can't be bolted down.
pub const clearance = 18 * degree

// A brace comes folded, and no request is for so small an angle.
pub const folded = 5 * degree

// A press this close to a part takes hold of it where it is.
pub const reach = 12 * degree

pub type BraceIndex = Int where 0 <= it < braces_per_hub

// The first blade is fixed at `heading`. `loose` has the others, in the order that they were added,
// and measured from the first. `aside` goes on from there, with those that no longer fit.
pub type Build {
  pub readonly heading: Angle,
  pub readonly blade_count: BladeCount,
  pub readonly loose: List<Angle>,
  pub readonly braces: List<Brace>,
  aside: List<Angle> = [],
  dealt_id: HubId? = none,
}
  claim @loose.size < @blade_count and @braces.size == braces_per_hub
  // No blade stays aside while there's room for it.
  claim @aside.is_empty() or @loose.size == @blade_count - 1
  // Adding, moving or removing a blade forgets those that were set aside, and leaving the blades as
  // they were forgets nothing.
  claim every method except [set_blade_count, bolt_down] {
    if @loose == old @loose { @aside == old @aside } else { @aside.is_empty() }
  }
  // Nothing that the player does can turn the hub from the way that it was dealt, or change what a
  // brace asks for.
  claim every method {
    @heading == old @heading and every i, dealt in old @braces {
      @braces[i].root == dealt.root and @braces[i].requested == dealt.requested
    }
  }
  // Nor can it make this another hub.
  claim every method { @dealt_id == old @dealt_id }

pub Build is Json

pub fn Build.new(heading: Angle, blade_count: BladeCount, braces: [Brace], id: HubId) -> Build {
  require braces.size == braces_per_hub

  Build { heading, blade_count, loose: [], braces, dealt_id: id }
}

pub fn Build.id(self) -> HubId { @dealt_id else id_by_deal(@heading, @braces) }
pub fn Build.bearing(self, offset: Angle) -> Angle { wrap(@heading + offset) }
pub fn Build.offset(self, bearing: Angle) -> Angle { wrap(bearing - @heading) }
pub fn Build.blades_left(self) -> Int { @blade_count - 1 - @loose.size }

// If there are now too many blades, the latest are set aside. If there's room, they come back.
pub fn Build.set_blade_count(edit self, count: BladeCount) {
  // No blade is lost, moved or put out of order. With the type's claims, that decides which are on.
  claim @blade_count == count and @loose + @aside == old @loose + old @aside

  placed = @loose + @aside
  fitting = min(placed.size, count - 1)
  @loose = placed[..fitting]
  @aside = placed[fitting..]
  @blade_count = count
}

// Changing the number of blades and changing it back leaves every blade where it was.
pub proof fn changing_back_undoes_it(build: Build, count: BladeCount) {
  claim with_count(with_count(build, count), build.blade_count) == build
}

fn with_count(build: Build, count: BladeCount) -> Build {
  var changed = copy build
  changed.set_blade_count(count)
  changed
}

pub fn Build.bolt_down(edit self) {
  claim @aside.is_empty() and @loose == old @loose

  @aside.clear()
}

// Returns the new blade's index, or none if they're all on.
pub fn Build.add_blade(edit self, offset: Angle) -> Int? {
  if @blades_left() == 0 { return none }
  @loose.push(offset)
  @loose.size - 1
}

pub fn Build.move_blade(edit self, index: Int, offset: Angle) {
  // A pointer that holds a blade can stir without turning it.
  if @loose[index] == offset { return }
  @loose[index] = offset
  @aside.clear()
}

pub fn Build.remove_blade(edit self, index: Int) {
  _ = @loose.remove(index)
  @aside.clear()
}

// The blade that a press at `offset` takes hold of. It has to be within reach, unless they're all
// on and the press isn't on the first.
pub fn Build.blade_at(self, offset: Angle) -> Int? {
  // It's the nearest blade, and one that's under the press can always be picked up.
  claim if result is some(index) {
    every blade in @loose { distance(@loose[index], offset) <= distance(blade, offset) }
  }

  claim if @loose.any(blade => distance(blade, offset) <= reach) { result is not none }

  // Pressing the first blade never disturbs one that lies somewhere else.
  claim if result is some(index) and distance(offset, 0) <= reach {
    distance(@loose[index], offset) <= reach
  }

  nearest = try @loose.min_by(blade => distance(blade, offset))
  is_on_first = distance(offset, 0) <= reach
  if (@blades_left() > 0 or is_on_first) and distance(nearest, offset) > reach { return none }
  @loose.find(nearest)
}

// Whether a press at `offset` adds a blade. One on the first blade does nothing.
pub fn Build.has_room_at(self, offset: Angle) -> Bool {
  @blade_at(offset) is none and distance(offset, 0) > reach
}

// Blades that lie at the same angle are taken in the order that they were added.
pub fn Build.next_clockwise(self, index: Int) -> Int {
  order = List.filled_by(@loose.size, i => Int(i)).sorted_by(i => @loose[i])
  place = order.find(index) else panic("there's no such blade")
  order[(place + 1) % order.size]
}

pub fn Build.overlaps(self, index: Int) -> Bool {
  blade = @loose[index]
  distance(blade, 0) < clearance or @loose.count(other => distance(blade, other) < clearance) > 1
}

pub fn Build.has_overlap(self) -> Bool {
  claim result == not are_apart(@loose)

  for index in 0..@loose.size {
    if @overlaps(index) { return true }
  }

  false
}

pub fn Build.has_blades_ready(self) -> Bool { @blades_left() == 0 and not @has_overlap() }

// The arm stops when it's folded or flat, at whichever of those is nearer to `opening`.
pub fn Build.open_brace(edit self, index: BraceIndex, opening: Int) {
  swing = wrap(opening)
  stopped: Opening = if swing > half_turn * 3 / 2 { folded } else { swing.clamp(folded, half_turn) }
  @braces[index].opening = stopped
}

pub fn Build.is_brace_open(self, index: BraceIndex) -> Bool { @braces[index].opening > folded }

// It's none until every part is ready.
pub fn Build.finish(self) -> Hub? {
  // What's marked is just what was built, without any blade that's set aside.
  claim if result is some(hub) {
    hub.heading == @heading
      and hub.braces == @braces
      and hub.blades.size == @blade_count
      and is_permutation(hub.blades[1..], @loose)
  }

  // No two of its blades overlap.
  claim if result is some(hub) {
    every gap in hub.gaps() { gap >= 18 * degree }
  }

  claim (result is not none)
    == (@has_blades_ready() and every brace in @braces { brace.opening > folded })

  if not @has_blades_ready() or @braces.any(brace => brace.opening <= folded) { return none }
  hub = Hub(@heading, @loose, @braces)
  proof blades_stay_apart(@loose, hub)
  hub
}

spec fn are_apart(loose: [Angle]) -> Bool {
  every blade in loose {
    distance(blade, 0) >= clearance
      and loose.count(other => distance(blade, other) < clearance) <= 1
  }
}

proof fn blades_stay_apart(loose: [Angle], hub: Hub) {
  require are_apart(loose) and is_permutation(hub.blades[1..], loose)
  claim every gap in hub.gaps() { gap >= clearance }

  spec sorted = hub.blades[1..]
  prove are_apart(sorted)
  prove every i in 1..sorted.size { distance(sorted[i - 1], sorted[i]) >= clearance }
}
