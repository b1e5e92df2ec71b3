// The hub that's on the bench, and which of its blades is picked.
import ../rules/angles { Angle, degree, wrap }
import ../rules/build { BraceIndex, Build }
import ../rules/hub { BladeCount }
import ../rules/plan
import ./grip

const spacing_of_added_blades = 23 * degree

// The first value is a stand-in, which is replaced before the bench is drawn.
pub var build = plan.next_build([], 5, 0, "")

// This is an index into the build's loose blades.
pub var selected: Int? = none

live latest_blade: Int? = if @build.loose.is_empty() { none } else { @build.loose.size - 1 }

// This leaves the grip alone, since the player may be turning an old flight's hub meanwhile.
pub fn put_on_the_bench(build: Build) {
  @build = build
  @selected = @latest_blade
}

// A press picks the blade that it's on, or adds one if there's room.
pub fn pick_blade(bearing: Angle) {
  offset = @build.offset(bearing)
  @selected = if @build.has_room_at(offset) {
    @build.add_blade(offset)
  } else {
    @build.blade_at(offset)
  }
}

pub fn move_blade(bearing: Angle) {
  offset = @build.offset(bearing)
  @build.move_blade(@selected else return, offset)
}

pub fn swing_arm(index: BraceIndex, bearing: Angle) {
  opening = @build.offset(bearing) - @build.braces[index].root
  @build.open_brace(index, opening)
}

pub fn bolt_down() { @build.bolt_down() }

// A drag that's under way mustn't carry on with another blade.
fn select(index: Int?) {
  @selected = index
  grip.let_go()
}

pub fn add_blade() {
  latest = @build.loose.last() else 0
  if @build.add_blade(wrap(latest + spacing_of_added_blades)) is some(index) { select(index) }
}

pub fn remove_blade() {
  @build.remove_blade(@selected else return)
  select(@latest_blade)
}

pub fn select_next_blade() {
  if @selected is some(index) {
    select(@build.next_clockwise(index))
  } else {
    select(@latest_blade)
  }
}

pub fn set_blade_count(count: BladeCount) {
  @build.set_blade_count(count)
  select(@latest_blade)
}
