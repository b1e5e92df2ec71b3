// Says when the hub on the bench is replaced. That happens in the four ways below, and in no other
// file. rules/plan.stet chooses how a new hub lies.
import page
import ../bench
import ../logbook
import ../rules/build { Build }
import ../rules/hub { BladeCount }
import ../rules/plan
import ../workshop
import ./looking_back
import ./news
import ./workpiece

// 1. The page opens with the hub that this tab kept, or else with a new one.
task open_the_bench {
  run while workshop.step == :waiting
  restart on logbook.is_loading

  // The game goes on even in a browser whose storage never answers.
  if logbook.is_loading { await sleep(3s) }
  workpiece.put_on_the_bench(bench.kept?.build else new_build(usual_blade_count()))
  workshop.go_to(if bench.kept?.brace is some(index) { :brace(index) } else { :blades })
}

// 2. The player goes on from a hub that has flown, by its report's button or by way of an old
//    flight.
pub fn start_next_hub() {
  deal_again()
  looking_back.set_bench_step(:blades)
}

// 3. A hub that has flown gives way, if the Back button or a copy of the tab has kept it here.
task give_way_to_a_new_hub {
  run while looking_back.bench_step.is_building() and logbook.flown_ids.has(workpiece.build.id())

  start_next_hub()
}

// 4. A bare hub is dealt again when the logbook changes, since another tab may have just tested its
// direction. With no flights, any direction will do, so one that waits behind an old flight comes
// back from clearing.
task deal_a_bare_hub_again {
  restart on news.latest

  is_bare = workpiece.build.loose.is_empty()
  if is_bare and not news.latest.is_cleared_behind_old_flight { deal_again() }
}

fn deal_again() {
  workpiece.put_on_the_bench(new_build(workpiece.build.blade_count))
}

fn new_build(blade_count: BladeCount) -> Build {
  plan.next_build(logbook.hubs, blade_count, Random.below(1_000_000_000), page.uuid())
}

fn usual_blade_count() -> BladeCount { logbook.hubs.last()?.blade_count() else 5 }
