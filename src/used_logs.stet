// A log as the reports use it.
import ./callsigns { Callsign }
import ./logs { FrameId, Reception, StationLog, Transmission }
import ./timing { ClockError, Span }

pub type UsedLog {
  pub readonly saved_span: Span,
  pub readonly clock_error: ClockError,
  pub readonly sent: List<Transmission>,
  pub readonly heard: List<Reception>,
}
  claim logs.is_one_at_a_time(@sent) and @heard.is_sorted()

pub spec fn UsedLog.is_made_from(self, saved: StationLog) -> Bool {
  @saved_span == saved.span
    and @clock_error == saved.clock_error
    and @sent == saved.sent
    and @heard == saved.heard
}

pub fn UsedLog.new(saved: StationLog) -> UsedLog {
  claim result.is_made_from(saved)

  UsedLog {
    saved_span: saved.span,
    clock_error: saved.clock_error,
    sent: saved.sent,
    heard: saved.heard,
  }
}

pub fn UsedLog.without_receptions(take self) -> UsedLog { UsedLog { ..self, heard: [] } }

// From the start of its first transmission to the end of its last.
pub fn UsedLog.sending_span(self) -> Span? {
  claim every it in @sent { result is some(span) and span.encloses(it.span) }

  Span { start: (try @sent.first()).span.start, end: (try @sent.last()).span.end }
}

// Whether this frame was received at any time from `first` through `last`.
pub fn UsedLog.has_heard(self, sender: Callsign, frame: FrameId, first: Int, last: Int) -> Bool {
  claim result == any it in @heard {
    it.sender == sender and it.frame == frame and first <= it.at <= last
  }

  at = @heard.partition_point(it => (it.sender, it.frame, it.at) < (sender, frame, first))
  @heard.get(at) is some(it) and it.sender == sender and it.frame == frame and it.at <= last
}

// Whether it says nothing that `whole` doesn't, and all that `whole` says about `period`.
pub spec fn UsedLog.is_cut_from(self, whole: UsedLog, period: Span) -> Bool {
  @clock_error == whole.clock_error
    and @saved_span == whole.saved_span
    and (every it in @sent { whole.sent.has(it) })
    and (every it in @heard { whole.heard.has(it) })
    and (every it in whole.sent {
      it.span.end <= period.start or period.end <= it.span.start or @sent.has(it)
    })
    and (every it in whole.heard {
      it.at < period.start or period.end <= it.at or @heard.has(it)
    })
}

// The log without the entries that are outside `period`.
pub fn UsedLog.cut_to(take self, period: Span) -> UsedLog {
  claim result.is_cut_from(old self, period)

  if period.encloses(@saved_span) { return self }

  UsedLog {
    ..self,
    sent: @sent.filter(it => it.span.overlaps(period)),
    heard: @heard.filter(it => period.has(it.at)),
  }
}
