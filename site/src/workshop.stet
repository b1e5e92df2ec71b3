// The steps that a hub goes through, from the bench to its report. The rest is in workshop/.
import ./logbook
import ./pilot
import ./rules/angles { Angle, wrap }
import ./rules/build { BraceIndex }
import ./rules/hub { Hub }
import ./workshop/grip
import ./workshop/looking_back
import ./workshop/workpiece

// The bench is `waiting` until the logbook has been read, since the deal depends on that.
pub type Step = waiting | blades | brace(BraceIndex) | flying(Hub) | report(Hub)

pub fn Step.is_building(self) -> Bool {
  // The claim on going back to the bench rests on this one.
  claim result or self is :waiting | :flying(_) | :report(_)

  self is :blades | :brace(_)
}

pub var step = Step.waiting

pub fn go_to(next: Step) {
  @step = next
  grip.let_go()
}

pub fn bolt_down() {
  workpiece.bolt_down()
  go_to(:brace(0))
}

// The hub is logged before it flies, so that leaving in midair loses nothing.
pub fn finish() {
  // One press logs one flight at most, and no hub takes off from the bench without being logged.
  claim logbook.record.calls.size <= 1
  claim before take_off(flown) { logbook.record(hub: flown) called }
  claim before logbook.record(_, id) { id == old workpiece.build.id() }

  hub = workpiece.build.finish() else return
  logbook.record(hub, workpiece.build.id())
  take_off(hub)
}

pub fn take_off(hub: Hub) {
  claim never uses Storage
  claim workpiece.build == old workpiece.build
  claim looking_back.old_flight == old looking_back.old_flight

  pilot.board(hub)
  go_to(:flying(hub))
}

task fly_and_report {
  run while @step is :flying(_)

  :flying(hub) = @step else return
  await pilot.fly()
  go_to(:report(hub))
}

// Turns a report's hub until its red blade points that way.
pub fn turn_report(heading: Angle) {
  if @step is :report(hub) { @step = :report(hub.turned(wrap(heading - hub.heading))) }
}
