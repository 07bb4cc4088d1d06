// The proof that setting makes no time untrue. It starts from what an honest log says, and not from
// the rule for a fix.
import ./callsigns { Callsign }
import ./clocks { is_used }
import ./fixes { allows, is_fix, reception_allows }
import ./logs { FrameId, LogName, Reception, StationLog, Transmission }
import ./state { State }
import ./used_logs { UsedLog }

// One of the times in a log. An entry is named by its position in the saved log.
pub type Mark = start | end | sent_start(Size) | sent_end(Size) | heard(Size)

spec fn Mark.in_saved(self, log: StationLog) -> Int? {
  match self {
    :start => log.span.start
    :end => log.span.end
    :sent_start(i) => (try log.sent.get(i)).span.start
    :sent_end(i) => (try log.sent.get(i)).span.end
    :heard(i) => (try log.heard.get(i)).at
  }
}

spec fn Mark.in_used(self, log: UsedLog, saved: StationLog) -> Int? {
  match self {
    :start => log.saved_span.start - log.fast
    :end => log.saved_span.end - log.fast
    :sent_start(i) => (try log.sent.get(i)).span.start
    :sent_end(i) => (try log.sent.get(i)).span.end
    :heard(i) => {
      listed = try saved.heard.get(i)
      (try log.heard.first_where(it => is_moved_from(it, listed, log.fast))).at
    }
  }
}

spec fn is_moved_from(used: Reception, listed: Reception, fast: Int) -> Bool {
  used.sender == listed.sender and used.frame == listed.frame and used.at == listed.at - fast
}

// When each thing really happened, and the amount that each steady log is fast by.
pub spec data Truth { times: SpecMap<(LogName, Mark), Int>, fast: SpecMap<LogName, Int> }

spec fn Truth.time_of(self, station: Callsign, log: StationLog, mark: Mark) -> Int {
  @times.get(((station, log.span.start), mark)) else 0
}

spec fn Truth.fast_of(self, station: Callsign, log: StationLog) -> Int {
  @fast.get((station, log.span.start)) else 0
}

// Whether that time is as good as its log says.
spec fn Truth.bears_out(self, station: Callsign, log: StationLog, mark: Mark) -> Bool {
  if mark.in_saved(log) is some(logged) {
    ahead = logged - @time_of(station, log, mark)
    ahead.abs() <= log.clock_error
      and if log.wander is some(wander) { (ahead - @fast_of(station, log)).abs() <= wander }
  }
}

// Whether it lists that frame, if the frame truly ended while the log was being kept.
spec fn Truth.lists(self, station: Callsign, log: StationLog, frame: FrameId, end: Int) -> Bool {
  if @time_of(station, log, :start) <= end < @time_of(station, log, :end) {
    any i in 0..log.sent.size {
      log.sent[i].frame == frame and @time_of(station, log, :sent_end(i)) == end
    }
  }
}

// Whether every log keeps time as it says, and lists each of its station's frames that anyone
// heard.
pub spec fn Truth.finds_honest(self, state: State) -> Bool {
  every station: Callsign {
    every log: StationLog {
      if state.holds(station, log) {
        (every mark: Mark { @bears_out(station, log, mark) }) and every i, it in log.heard {
          every theirs: StationLog {
            if state.holds(it.sender, theirs) {
              @lists(it.sender, theirs, it.frame, @time_of(station, log, :heard(i)))
            }
          }
        }
      }
    }
  }
}

// If every log is honest, each time in a log that a report uses is truly within that log's error.
// `stations.slack_covers_any_offsets` goes on from there.
pub proof fn used_times_are_true(
  state: State,
  truth: Truth,
  station: Callsign,
  saved: StationLog,
  used: UsedLog,
  mark: Mark,
) {
  require state.is_valid(), truth.finds_honest(state), state.holds(station, saved)
  require is_used(state, station, used), used.saved_span == saved.span
  claim (mark.in_used(used, saved) is none) == (mark.in_saved(saved) is none)
  claim every it in used.heard {
    any listed in saved.heard { is_moved_from(it, listed, used.fast) }
  }

  claim if mark.in_used(used, saved) is some(time) {
    (time - truth.time_of(station, saved, mark)).abs() <= used.clock_error
  }

  if saved.wander is not none { true_amount_is_in_range(state, truth, station, saved) }
}

// A log's true amount may be a little beyond its clock error. Then that limit serves as well.
spec fn Truth.amount_of(self, station: Callsign, log: StationLog) -> Int {
  max(-log.clock_error, min(@fast_of(station, log), log.clock_error))
}

// If every log is honest, none is in conflict.
pub proof fn true_amount_is_in_range(
  state: State,
  truth: Truth,
  station: Callsign,
  log: StationLog,
) {
  require state.is_valid(),
    truth.finds_honest(state),
    state.holds(station, log),
    log.wander is not none

  spec amount = truth.amount_of(station, log)
  claim allows(state, station, log, amount)

  wander = log.wander else return
  prove every receiver: Callsign {
    every own: StationLog {
      every i in 0..own.heard.size {
        if state.holds(receiver, own) {
          reception_allows(
            state,
            receiver,
            own,
            own.heard[i],
            (station, log.span.start),
            wander,
            amount,
          )
        }
      }
    }
  } by {
    prove every theirs: StationLog {
      every sent in theirs.sent {
        if state.holds(own.heard[i].sender, theirs) and is_fix(own.heard[i], own, sent, theirs) {
          truth.is_close(receiver, own, own.heard[i].at - sent.span.end, theirs.clock_error)
            and truth.is_close(
              own.heard[i].sender,
              theirs,
              sent.span.end - own.heard[i].at,
              own.clock_error,
            )
        }
      }
    } by {
      fix_is_true(state, truth, receiver, own, i, theirs, sent)
    }
  }
}

spec fn Truth.is_close(
  self,
  station: Callsign,
  log: StationLog,
  ahead: Int,
  their_error: Int,
) -> Bool {
  if log.wander is some(wander) {
    (ahead - @amount_of(station, log)).abs() <= wander + their_error
  }
}

// The frame that was heard is in the log that covers it, so it's the only one that it could be.
proof fn fix_is_true(
  state: State,
  truth: Truth,
  receiver: Callsign,
  own: StationLog,
  i: Size,
  theirs: StationLog,
  sent: Transmission,
) {
  require truth.finds_honest(state), state.holds(receiver, own), i < own.heard.size

  spec heard = own.heard[i]

  require state.holds(heard.sender, theirs), is_fix(heard, own, sent, theirs)

  claim truth.is_close(receiver, own, heard.at - sent.span.end, theirs.clock_error)
  claim truth.is_close(heard.sender, theirs, sent.span.end - heard.at, own.clock_error)

  prove truth.bears_out(receiver, own, :heard(i))
  prove truth.lists(heard.sender, theirs, heard.frame, truth.time_of(receiver, own, :heard(i)))
}
