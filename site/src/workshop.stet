// What's on the bench, and everything that the player can do to it.
import page
import ./bench { Unfinished }
import ./logbook
import ./pilot
import ./rules/angles { Angle, wrap }
import ./rules/build { BraceIndex, Build }
import ./rules/entries
import ./rules/hub { BladeCount, Hub }
import ./rules/plan
import ./workshop/grip
import ./workshop/workpiece

// The bench is `waiting` until the logbook has been read, since the deal depends on that.
pub type Step = waiting | blades | brace(BraceIndex) | flying(Hub) | report(Hub)

// A flight that's been opened from a logbook of `out_of` flights. `left_at` is the step that it
// interrupted.
data OldFlight { number: Int, out_of: Int, hub: Hub, left_at: Step }

pub var step = Step.waiting
pub live is_building = @step is :blades | :brace(_)

// While there's one, `step` is its report or its flight, and the build waits as it was left.
var old_flight: OldFlight? = none
pub live old_flight_number = @old_flight?.number
live bench_step = @old_flight?.left_at else @step

fn usual_blade_count() -> BladeCount { logbook.hubs.last()?.blade_count() else 5 }

fn deal(blade_count: BladeCount) -> Build {
  plan.next_build(logbook.hubs, blade_count, Random.below(1_000_000_000), page.uuid())
}

task open_the_bench {
  run while @step == :waiting
  restart on logbook.is_loading

  // The game goes on even in a browser whose storage never answers.
  if logbook.is_loading { await sleep(3s) }
  workpiece.put_on_the_bench(bench.kept?.build else deal(usual_blade_count()))
  go_to(if bench.kept?.brace is some(index) { :brace(index) } else { :blades })
}

live unfinished: Unfinished? = match @bench_step {
  :blades if not workpiece.build.loose.is_empty() =>
    some(Unfinished { build: workpiece.build, brace: none })
  :brace(index) => some(Unfinished { build: workpiece.build, brace: index })
  else => none
}

task keep_the_bench {
  run while @bench_step != :waiting
  restart on @unfinished

  bench.keep(@unfinished)
}

task follow_the_logbook {
  restart on logbook.hubs

  // A logbook that has the first format's list is cleared in two parts, so this waits for the
  // second.
  if 0 < logbook.hubs.size < (@old_flight?.out_of else 0) { await sleep(1s) }

  if @old_flight is some(opened) {
    if entries.number_now(logbook.hubs, opened.number, opened.hub) is some(number) {
      @old_flight = OldFlight { ..opened, number }
    } else {
      back_to_the_bench()

      // With no flights, any direction is the least tested, so even a bare hub can come back.
      if logbook.hubs.is_empty() { return }
    }
  }

  // Another tab may have just tested the direction that this hub was dealt.
  if workpiece.build.loose.is_empty() {
    workpiece.put_on_the_bench(deal(workpiece.build.blade_count))
  }
}

// The Back button, or a copy of the tab, can keep a hub on the bench after it has flown.
task give_way_to_a_new_hub {
  run while @bench_step is :blades | :brace(_) and logbook.flown_ids.has(workpiece.build.id())

  workpiece.put_on_the_bench(deal(workpiece.build.blade_count))
  if edit @old_flight is some(opened) { opened.left_at = :blades } else { go_to(:blades) }
}

pub fn go_to(next: Step) {
  @step = next
  grip.let_go()
}

pub fn bolt_down() {
  workpiece.bolt_down()
  go_to(:brace(0))
}

// The hub is logged before it flies, so that leaving in midair loses nothing.
pub fn finish() {
  // One press logs one flight at most, and no hub takes off from the bench without being logged.
  claim logbook.record.calls.size <= 1
  claim before take_off(flown) { logbook.record(hub: flown) called }
  claim before logbook.record(_, id) { id == old workpiece.build.id() }

  hub = workpiece.build.finish() else return
  logbook.record(hub, workpiece.build.id())
  take_off(hub)
}

pub fn take_off(hub: Hub) {
  claim never uses Storage
  claim workpiece.build == old workpiece.build and @old_flight == old @old_flight

  pilot.board(hub)
  go_to(:flying(hub))
}

task fly_and_report {
  run while @step is :flying(_)

  :flying(hub) = @step else return
  await pilot.fly()
  go_to(:report(hub))
}

// Turns a report's hub until its red blade points that way.
pub fn turn_report(heading: Angle) {
  if @step is :report(hub) { @step = :report(hub.turned(wrap(heading - hub.heading))) }
}

pub fn start_next_hub() {
  workpiece.put_on_the_bench(deal(workpiece.build.blade_count))
  go_to(:blades)
}

pub fn open_old_flight(number: Int, hub: Hub) {
  claim never uses Storage
  claim workpiece.build == old workpiece.build and @step == :report(hub) and pilot.flight is none

  // However many rows are opened, the way back is to the step before the first.
  claim @old_flight?.left_at == ((old @old_flight)?.left_at else old @step)

  @old_flight = OldFlight { number, out_of: logbook.hubs.size, hub, left_at: @bench_step }
  pilot.forget_flight()
  go_to(:report(hub))
}

pub fn back_to_the_bench() {
  claim never uses Storage
  claim if old @old_flight is some(opened) and opened.left_at is :blades | :brace(_) {
    workpiece.build == old workpiece.build and @step == opened.left_at
  }

  closed = @old_flight else return
  @old_flight = none
  if closed.left_at is :flying(_) | :report(_) { start_next_hub() } else { go_to(closed.left_at) }
}
