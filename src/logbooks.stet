// One station's logs in order, and how to look up in them what another station logged.
import ./logs { FrameId, Reception }
import ./timing { ClockError, Span, Time }
import ./used_logs { UsedLog }
import ./windows { around, Window, Windows }

pub type Logbook {
  pub readonly logs: List<UsedLog>,
  ends: Windows<FrameId>,  // When each of its frames may really have ended.
} where is_in_order(logs)
  claim every other: Window<FrameId> {
    @ends.any_meets(other) == any log in @logs {
      any it in log.sent { around(it.frame, it.span.end, log.clock_error).meets(other) }
    }
  }

pub fn is_in_order(logs: [UsedLog]) -> Bool {
  every i in 1..logs.size { logs[i - 1].saved_span.end <= logs[i].saved_span.start }
}

pub proof fn all_in_order(logs: [UsedLog]) {
  require every i in 1..logs.size { logs[i - 1].saved_span.end <= logs[i].saved_span.start }
  claim every j in 0..logs.size {
    every i in 0..j { logs[i].saved_span.end <= logs[j].saved_span.start }
  }

  if logs.size > 1 { all_in_order(logs[..logs.size - 1]) }
}

pub fn Logbook.new(take logs: List<UsedLog>) -> Logbook {
  require is_in_order(logs)
  claim result.logs == old logs

  ends = Windows(
    logs.flat_map(log => log.sent.map(it => around(it.frame, it.span.end, log.clock_error)))
  )
  Logbook { logs, ends }
}

pub spec fn covers(log: UsedLog, period: Span, first: Int, last: Int, their_error: Int) -> Bool {
  max(log.covered_start(), period.start) + log.clock_error <= first - their_error
    and last + their_error < min(log.covered_end(), period.end) - log.clock_error
}

// Finds the log that surely covers `first` through `last`, which are times by another's clock, if
// those are surely in `period`.
pub fn Logbook.log_around(
  self,
  period: Span,
  first: Int,
  last: Int,
  their_error: ClockError,
) -> read UsedLog? {
  require timing.all_time.start <= first <= last <= timing.all_time.end
  claim (result is none) == not any log in @logs { covers(log, period, first, last, their_error) }
  claim if result is some(log) {
    @logs.has(log) and covers(log, period, first, last, their_error)
  }

  proof all_in_order(@logs)
  log = try @logs.get(@logs.partition_point(it => it.saved_span.end <= first))
  slack = their_error + log.clock_error
  if not period.has(first - slack) or not period.has(last + slack) { return none }
  if log.covers(first - slack) and log.covers(last + slack) { log } else { none }
}

// Whether the two could be the same frame, given the sum of their own logs' clock errors.
pub spec fn may_be_of(reception: Reception, id: FrameId, end: Time, slack: Int) -> Bool {
  reception.frame == id and (reception.at - end).abs() <= slack
}

// It's nearly always the first candidate in the log that covers it, which is much quicker to try.
pub fn Logbook.has_match_for(
  self,
  reception: Reception,
  their_error: ClockError,
  covering: UsedLog,
) -> Bool {
  proved require @logs.has(covering)
  claim result == any log in @logs {
    any it in log.sent {
      may_be_of(reception, it.frame, it.span.end, log.clock_error + their_error)
    }
  }

  slack = covering.clock_error + their_error
  at = covering.sent.partition_point(it => it.span.end < reception.at - slack)
  if covering.sent.get(at) is some(it)
      and it.frame == reception.frame
      and (reception.at - it.span.end).abs() <= slack {
    return true
  }

  @ends.meet(around(reception.frame, reception.at, their_error))
}
