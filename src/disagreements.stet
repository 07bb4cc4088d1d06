// Finds the pairs of logs that disagree, as they do when a clock is further off than its log says.
import ./callsigns { Callsign }
import ./logs { Reception, StationLog }
import ./state { State }
import ./stations { covers, may_be_of }
import ./timing

spec fn is_covered(reception: Reception, error: Int, sender: Callsign, log: StationLog) -> Bool {
  reception.sender == sender and covers(log, timing.all_time, reception.at, reception.at, error)
}

spec fn is_matched(state: State, reception: Reception, error: Int) -> Bool {
  any log: StationLog {
    state.holds(reception.sender, log) and any it in log.sent {
      may_be_of(reception, it.frame, it.span.end, log.clock_error + error)
    }
  }
}

// Whether a log of the sender's disagrees with a receiver's.
pub spec fn disagree(state: State, sender: Callsign, theirs: StationLog, own: StationLog) -> Bool {
  covered = own.heard.count(it => is_covered(it, own.clock_error, sender, theirs))
  unmatched = own.heard.count(it => {
    is_covered(it, own.clock_error, sender, theirs) and not is_matched(state, it, own.clock_error)
  })

  covered > 0 and 20 * unmatched >= covered
}
