// What's on the bench, and everything that the player can do to it.
import page
import ./bench { Unfinished }
import ./logbook
import ./pilot
import ./rules/angles { Angle, degree, distance, wrap }
import ./rules/build { BraceIndex, Build, reach }
import ./rules/entries
import ./rules/hub { BladeCount, Hub }
import ./rules/plan

// The steps are odd sizes, so that counting presses is no substitute for looking.
pub const small_step = 3
pub const large_step = 47
const spacing_of_added_blades = 23 * degree

// `slip` is how far the part was from the pointer when it was picked up, so that it doesn't jump.
data Grip { pointer: Int, slip: Int }

// The bench is `waiting` until the logbook has been read, since the deal depends on that.
pub type Step = waiting | blades | brace(BraceIndex) | flying(Hub) | report(Hub)

// A flight that's been opened from a logbook of `out_of` flights. `left_at` is the step that it
// interrupted.
data OldFlight { number: Int, out_of: Int, hub: Hub, left_at: Step }

pub var step = Step.waiting
pub live is_building = @step is :blades | :brace(_)
pub var build = deal(usual_blade_count())

// This is an index into the build's loose blades.
pub var selected: Int? = none
var grip: Grip? = none

// While there's one, `step` is its report or its flight, and the build waits as it was left.
var old_flight: OldFlight? = none
pub live old_flight_number = @old_flight?.number
live bench_step = @old_flight?.left_at else @step

// The bearing of the part that a drag or a nudge would move.
live handle: Angle? = match @step {
  :blades => @selected.map(index => @build.bearing(@build.loose[index]))
  :brace(index) => some(@build.bearing(@build.braces[index].arm()))
  :waiting | :flying(_) => none
  :report(hub) => some(hub.heading)
}

fn usual_blade_count() -> BladeCount { logbook.hubs.last()?.blade_count() else 5 }

fn deal(blade_count: BladeCount) -> Build {
  plan.next_build(logbook.hubs, blade_count, Random.below(1_000_000_000), page.uuid())
}

task open_the_bench {
  run while @step == :waiting
  restart on logbook.is_loading

  // The game goes on even in a browser whose storage never answers.
  if logbook.is_loading { await sleep(3s) }
  @build = bench.kept?.build else deal(usual_blade_count())
  select_latest()
  go_to(if bench.kept?.brace is some(index) { :brace(index) } else { :blades })
}

live unfinished: Unfinished? = match @bench_step {
  :blades if not @build.loose.is_empty() => some(Unfinished { build: @build, brace: none })
  :brace(index) => some(Unfinished { build: @build, brace: index })
  else => none
}

task keep_the_bench {
  run while @bench_step != :waiting
  restart on @unfinished

  bench.keep(@unfinished)
}

task follow_the_logbook {
  restart on logbook.hubs

  // A logbook that has the first format's list is cleared in two parts, so this waits for the
  // second.
  if 0 < logbook.hubs.size < (@old_flight?.out_of else 0) { await sleep(1s) }

  if @old_flight is some(opened) {
    if entries.number_now(logbook.hubs, opened.number, opened.hub) is some(number) {
      @old_flight = OldFlight { ..opened, number }
    } else {
      back_to_the_bench()

      // With no flights, any direction is the least tested, so even a bare hub can come back.
      if logbook.hubs.is_empty() { return }
    }
  }

  // Another tab may have just tested the direction that this hub was dealt.
  if @build.loose.is_empty() { @build = deal(@build.blade_count) }
}

// The Back button, or a copy of the tab, can keep a hub on the bench after it has flown.
task give_way_to_a_new_hub {
  run while @bench_step is :blades | :brace(_) and logbook.flown_ids.has(@build.id())

  @build = deal(@build.blade_count)
  @selected = none
  if edit @old_flight is some(opened) { opened.left_at = :blades } else { go_to(:blades) }
}

pub fn go_to(next: Step) {
  @step = next
  @grip = none
}

pub fn bolt_down() {
  @build.bolt_down()
  go_to(:brace(0))
}

// The hub is logged before it flies, so that leaving in midair loses nothing.
pub fn finish() {
  // One press logs one flight at most, and no hub takes off from the bench without being logged.
  claim logbook.record.calls.size <= 1
  claim before take_off(flown) { logbook.record(hub: flown) called }
  claim before logbook.record(_, id) { id == old @build.id() }

  hub = @build.finish() else return
  logbook.record(hub, @build.id())
  take_off(hub)
}

pub fn take_off(hub: Hub) {
  claim never uses Storage
  claim @build == old @build and @old_flight == old @old_flight

  pilot.board(hub)
  go_to(:flying(hub))
}

task fly_and_report {
  run while @step is :flying(_)

  :flying(hub) = @step else return
  await pilot.fly()
  go_to(:report(hub))
}

pub fn start_next_hub() {
  @build = deal(@build.blade_count)
  @selected = none
  go_to(:blades)
}

pub fn open_old_flight(number: Int, hub: Hub) {
  claim never uses Storage
  claim @build == old @build and @step == :report(hub) and pilot.flight is none

  // However many rows are opened, the way back is to the step before the first.
  claim @old_flight?.left_at == ((old @old_flight)?.left_at else old @step)

  @old_flight = OldFlight { number, out_of: logbook.hubs.size, hub, left_at: @bench_step }
  pilot.forget_flight()
  go_to(:report(hub))
}

pub fn back_to_the_bench() {
  claim never uses Storage
  claim if old @old_flight is some(opened) and opened.left_at is :blades | :brace(_) {
    @build == old @build and @step == opened.left_at
  }

  closed = @old_flight else return
  @old_flight = none
  if closed.left_at is :flying(_) | :report(_) { start_next_hub() } else { go_to(closed.left_at) }
}

fn move_handle(bearing: Angle) {
  offset = @build.offset(bearing)
  match @step {
    :blades => @build.move_blade(@selected else return, offset)
    :brace(index) => @build.open_brace(index, offset - @build.braces[index].root)
    :waiting | :flying(_) => {}
    :report(hub) => @step = :report(hub.turned(wrap(bearing - hub.heading)))
  }
}

pub fn nudge(by: Int) {
  claim if old @step is :flying(_) | :report(_) { @build == old @build }

  @grip = none
  if @handle is some(handle) { move_handle(wrap(handle + by)) }
}

// A second finger is ignored while the first is down.
pub fn press(pointer: Int, bearing: Angle) {
  claim if old @step is :flying(_) | :report(_) { @build == old @build }

  if @grip is some(grip) and grip.pointer != pointer { return }
  match @step {
    :blades => pick_blade(@build.offset(bearing))
    :brace(_) => if distance(@handle else return, bearing) > reach { move_handle(bearing) }
    :waiting | :flying(_) | :report(_) => {}
  }

  @grip = @handle.map(handle => Grip { pointer, slip: handle - bearing })
}

fn pick_blade(offset: Angle) {
  @selected = if @build.has_room_at(offset) {
    @build.add_blade(offset)
  } else {
    @build.blade_at(offset)
  }
}

pub fn drag(pointer: Int, bearing: Angle) {
  claim if old @step is :flying(_) | :report(_) { @build == old @build }

  if @grip is some(grip) and grip.pointer == pointer { move_handle(wrap(bearing + grip.slip)) }
}

pub fn release(pointer: Int) {
  if @grip?.pointer == pointer { @grip = none }
}

fn select(index: Int?) {
  @selected = index
  @grip = none
}

fn select_latest() {
  select(if @build.loose.is_empty() { none } else { @build.loose.size - 1 })
}

pub fn add_blade() {
  latest = @build.loose.last() else 0
  if @build.add_blade(wrap(latest + spacing_of_added_blades)) is some(index) { select(index) }
}

pub fn remove_blade() {
  @build.remove_blade(@selected else return)
  select_latest()
}

pub fn select_next_blade() {
  if @selected is some(index) { select(@build.next_clockwise(index)) } else { select_latest() }
}

pub fn set_blade_count(count: BladeCount) {
  @build.set_blade_count(count)
  select_latest()
}
