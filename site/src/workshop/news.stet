// Tells the workshop when the logbook has changed.
//
// Clearing can reach a tab in two parts, as `logbook.clear` says, and the hub that waits behind an
// old flight has to outlast both. So while one is open, news that the logbook has shrunk is held
// back for long enough to see whether the rest of it goes too.
import ../logbook
import ./looking_back

// `count` tells each change from the one before.
pub data Change { count: Int = 0, is_cleared_behind_old_flight: Bool = false }

pub var latest = Change {}

const time_for_clearing = 1s
var size_before_clearing = 0

// This is called as an old flight opens.
pub fn watch_for_clearing() { @size_before_clearing = logbook.hubs.size }

live is_looking_back = looking_back.old_flight is not none
live may_be_half_cleared = 0 < logbook.hubs.size < @size_before_clearing

task announce_each_change {
  restart on logbook.hubs

  if @is_looking_back and @may_be_half_cleared { await sleep(time_for_clearing) }
  @latest = Change {
    count: @latest.count + 1,
    is_cleared_behind_old_flight: @is_looking_back and logbook.hubs.is_empty(),
  }
}
