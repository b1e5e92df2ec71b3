// Moving what's on the table, by dragging or nudging: a blade, a brace's arm, or a report's whole
// hub.
import ../rules/angles { Angle, distance, wrap }
import ../rules/build { reach }
import ../workshop
import ./workpiece

// The steps are odd sizes, so that counting presses is no substitute for looking.
pub const small_step = 3
pub const large_step = 47

// `slip` is how far the part was from the pointer when it was picked up, so that it doesn't jump.
data Grip { pointer: Int, slip: Int }

var grip: Grip? = none

// The bearing of the part that a drag or a nudge would move.
live handle: Angle? = match workshop.step {
  :blades => workpiece.selected.map(index => workpiece.build.bearing(workpiece.build.loose[index]))
  :brace(index) => some(workpiece.build.bearing(workpiece.build.braces[index].arm()))
  :waiting | :flying(_) => none
  :report(hub) => some(hub.heading)
}

fn move_handle(bearing: Angle) {
  match workshop.step {
    :blades => workpiece.move_blade(bearing)
    :brace(index) => workpiece.swing_arm(index, bearing)
    :waiting | :flying(_) => {}
    :report(_) => workshop.turn_report(bearing)
  }
}

pub fn nudge(by: Int) {
  claim if old workshop.step is :flying(_) | :report(_) { workpiece.build == old workpiece.build }

  let_go()
  if @handle is some(handle) { move_handle(wrap(handle + by)) }
}

// A second finger is ignored while the first is down.
pub fn press(pointer: Int, bearing: Angle) {
  claim if old workshop.step is :flying(_) | :report(_) { workpiece.build == old workpiece.build }

  if @grip is some(grip) and grip.pointer != pointer { return }
  match workshop.step {
    :blades => workpiece.pick_blade(bearing)
    :brace(_) => if distance(@handle else return, bearing) > reach { move_handle(bearing) }
    :waiting | :flying(_) | :report(_) => {}
  }

  @grip = @handle.map(handle => Grip { pointer, slip: handle - bearing })
}

pub fn drag(pointer: Int, bearing: Angle) {
  claim if old workshop.step is :flying(_) | :report(_) { workpiece.build == old workpiece.build }

  if @grip is some(grip) and grip.pointer == pointer { move_handle(wrap(bearing + grip.slip)) }
}

pub fn release(pointer: Int) {
  if @grip?.pointer == pointer { let_go() }
}

pub fn let_go() { @grip = none }
