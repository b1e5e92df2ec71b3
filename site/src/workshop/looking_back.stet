// Opening an old flight from the logbook, and going back to the bench.
import ../logbook
import ../pilot
import ../rules/entries
import ../rules/hub { Hub }
import ../workshop { Step }
import ./dealer
import ./news
import ./workpiece

// `left_at` is the step that it interrupted.
pub data OldFlight { number: Int, hub: Hub, left_at: Step }

// While there's one, the workshop's step is its report or its flight, and the bench waits as it was
// left.
pub var old_flight: OldFlight? = none

// The step that the bench is at, whether or not it's showing.
pub live bench_step = @old_flight?.left_at else workshop.step

pub fn set_bench_step(next: Step) {
  if edit @old_flight is some(opened) { opened.left_at = next } else { workshop.go_to(next) }
}

pub fn open(number: Int, hub: Hub) {
  claim never uses Storage
  claim workpiece.build == old workpiece.build
  claim workshop.step == :report(hub) and pilot.flight is none

  // However many rows are opened, the way back is to the step before the first.
  claim @old_flight?.left_at == ((old @old_flight)?.left_at else old workshop.step)

  @old_flight = OldFlight { number, hub, left_at: @bench_step }
  news.watch_for_clearing()
  pilot.forget_flight()
  workshop.go_to(:report(hub))
}

pub fn back_to_the_bench() {
  claim never uses Storage
  claim if old @old_flight is some(opened) and opened.left_at.is_building() {
    workpiece.build == old workpiece.build and workshop.step == opened.left_at
  }

  closed = @old_flight else return
  @old_flight = none
  match closed.left_at {
    :flying(_) | :report(_) => dealer.start_next_hub()
    else => workshop.go_to(closed.left_at)
  }
}

// An old flight is numbered as its row is, and closes once it has none.
task follow_its_row {
  restart on news.latest

  opened = @old_flight else return
  if entries.number_now(logbook.hubs, opened.number, opened.hub) is some(number) {
    @old_flight = OldFlight { ..opened, number }
  } else {
    back_to_the_bench()
  }
}
