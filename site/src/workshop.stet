// What's on the bench, and everything that the player can do to it.
import ./rules/angles { Angle, degree, wrap }
import ./rules/build { Build }
import ./rules/hub { BladeCount }
import ./rules/plan

// The steps are odd sizes, so that counting presses is no substitute for looking.
pub const small_step = 3
pub const large_step = 47
const spacing_of_added_blades = 23 * degree

// `slip` is how far the part was from the pointer when it was picked up, so that it doesn't jump.
data Grip { pointer: Int, slip: Int }

pub var build = deal(5)

// This is an index into the build's loose blades.
pub var selected: Int? = none
var grip: Grip? = none

// The bearing of the part that a drag or a nudge would move.
live handle: Angle? = @selected.map(index => @build.bearing(@build.loose[index]))

fn deal(blade_count: BladeCount) -> Build {
  plan.next_build([], blade_count, Random.below(1_000_000_000))
}

fn move_handle(bearing: Angle) {
  if @selected is some(index) { @build.move_blade(index, @build.offset(bearing)) }
}

pub fn nudge(by: Int) {
  @grip = none
  if @handle is some(handle) { move_handle(wrap(handle + by)) }
}

// A second finger is ignored while the first is down.
pub fn press(pointer: Int, bearing: Angle) {
  if @grip is some(grip) and grip.pointer != pointer { return }
  offset = @build.offset(bearing)
  @selected = if @build.blade_at(offset) is some(index) { index } else { @build.add_blade(offset) }
  @grip = @handle.map(handle => Grip { pointer, slip: handle - bearing })
}

pub fn drag(pointer: Int, bearing: Angle) {
  if @grip is some(grip) and grip.pointer == pointer { move_handle(wrap(bearing + grip.slip)) }
}

pub fn release(pointer: Int) {
  if @grip?.pointer == pointer { @grip = none }
}

fn select(index: Int?) {
  @selected = index
  @grip = none
}

fn select_latest() {
  select(if @build.loose.is_empty() { none } else { @build.loose.size - 1 })
}

pub fn add_blade() {
  latest = @build.loose.last() else 0
  if @build.add_blade(wrap(latest + spacing_of_added_blades)) is some(index) { select(index) }
}

pub fn remove_blade() {
  @build.remove_blade(@selected else return)
  select_latest()
}

pub fn select_next_blade() { select(@build.next_clockwise(@selected else return)) }

pub fn set_blade_count(count: BladeCount) {
  @build.set_blade_count(count)
  select_latest()
}
