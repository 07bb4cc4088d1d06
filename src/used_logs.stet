// A log as the reports use it, which is with its times moved if it has been set.
import ./callsigns { Callsign }
import ./logs { FrameId, Reception, StationLog, Transmission }
import ./reach { max_move, max_overhang }
import ./timing { ClockError, Offset, Span }

// A log's times are moved back by `fast`, and may then be off by `clock_error`.
pub data Setting { fast: Offset, clock_error: ClockError }

pub fn as_sent(saved: StationLog) -> Setting { Setting { fast: 0, clock_error: saved.clock_error } }

// Its entries may be outside `saved_span`, and even among those of its station's other logs.
pub type UsedLog {
  pub readonly saved_span: Span,
  pub readonly fast: Offset,
  pub readonly clock_error: ClockError,
  pub readonly sent: List<Transmission>,
  pub readonly heard: List<Reception>,
}
  claim logs.is_one_at_a_time(@sent) and @heard.is_sorted()
  // The reports read receptions only from here, so none counts twice.
  claim every j in 0..@heard.size {
    every i in 0..j { @heard[i] < @heard[j] }
  }

// It covers the part of its moved span that's inside its saved one, which may be no time at all. So
// no two of a station's logs cover the same time.
pub fn UsedLog.covered_start(self) -> Int { max(@saved_span.start, @saved_span.start - @fast) }
pub fn UsedLog.covered_end(self) -> Int { min(@saved_span.end, @saved_span.end - @fast) }

pub fn UsedLog.covers(self, time: Int) -> Bool { @covered_start() <= time < @covered_end() }

// Whether one of its transmissions crosses its start or its end, by the times as they were sent.
pub fn UsedLog.is_crossed_by(self, span: Span) -> Bool {
  span.start + @fast < @saved_span.start or @saved_span.end < span.end + @fast
}

// Whether its entries are no further out than reach.stet says.
pub spec fn UsedLog.is_near_saved_span(self) -> Bool {
  (start, end) = (@saved_span.start, @saved_span.end)
  (every it in @sent {
    start - max_overhang <= it.span.start and it.span.end <= end + max_overhang
  })
    and every it in @heard {
      start - max_move <= it.at < min(end + max_move, timing.all_time.end)
    }
}

// Whether it has each of the saved log's entries once, moved as the setting says, and no others.
// Receptions that are alike in every way are one.
pub spec fn UsedLog.is_made_from(self, saved: StationLog, setting: Setting) -> Bool {
  distinct = saved.heard.deduped()
  @saved_span == saved.span
    and @fast == setting.fast
    and saved.span.end - @fast <= timing.all_time.end
    and @clock_error == setting.clock_error
    and @sent.size == saved.sent.size
    and @heard.size == distinct.size
    and (every i in 0..@sent.size {
      @sent[i].frame == saved.sent[i].frame
        and @sent[i].span.start == saved.sent[i].span.start - @fast
        and @sent[i].span.end == saved.sent[i].span.end - @fast
    })
    and every i in 0..@heard.size {
      @heard[i].sender == distinct[i].sender
        and @heard[i].frame == distinct[i].frame
        and @heard[i].at == distinct[i].at - @fast
    }
}

pub fn UsedLog.new(saved: StationLog, setting: Setting) -> UsedLog {
  // The server refuses a log from the future, so none is moved past the year 9999.
  require saved.span.end - setting.fast <= timing.all_time.end
  claim result.is_made_from(saved, setting)

  var heard = copy saved.heard
  heard.dedup()

  fast = setting.fast
  UsedLog {
    saved_span: saved.span,
    fast,
    clock_error: setting.clock_error,
    sent: saved.sent.map(it => Transmission {
      ..it,
      span: Span { start: it.span.start - fast, end: it.span.end - fast },
    }),
    heard: heard.map(it => Reception { ..it, at: it.at - fast }),
  }
}

// From the start of its first transmission to the end of its last.
pub fn UsedLog.sending_span(self) -> Span? {
  claim every it in @sent { result is some(span) and span.encloses(it.span) }

  Span { start: (try @sent.first()).span.start, end: (try @sent.last()).span.end }
}

// Whether this frame was received at any time from `first` through `last`.
pub fn UsedLog.has_heard(self, sender: Callsign, frame: FrameId, first: Int, last: Int) -> Bool {
  claim result == any it in @heard {
    it.sender == sender and it.frame == frame and first <= it.at <= last
  }

  at = @heard.partition_point(it => (it.sender, it.frame, it.at) < (sender, frame, first))
  @heard.get(at) is some(it) and it.sender == sender and it.frame == frame and it.at <= last
}

// Which kinds of entry a log keeps when it's cut.
pub type Kept = everything | transmissions

// Whether it says nothing that `whole` doesn't, and has all the entries of those kinds that `whole`
// has in `period`.
pub spec fn UsedLog.is_cut_from(self, whole: UsedLog, period: Span, kept: Kept) -> Bool {
  @clock_error == whole.clock_error
    and @saved_span == whole.saved_span
    and @fast == whole.fast
    and (every it in @sent { whole.sent.has(it) })
    and (every it in @heard { whole.heard.has(it) })
    and (every it in whole.sent {
      it.span.end <= period.start or period.end <= it.span.start or @sent.has(it)
    })
    and (kept is :transmissions or every it in whole.heard {
      it.at < period.start or period.end <= it.at or @heard.has(it)
    })
}

// The log without the entries that are outside `period`.
pub fn UsedLog.cut_to(take self, period: Span, kept: Kept) -> UsedLog {
  claim result.is_cut_from(old self, period, kept)

  if kept is :transmissions { @heard = [] }
  if period.encloses(@saved_span.widened(@fast.abs())) { return self }

  UsedLog {
    ..self,
    sent: @sent.filter(it => it.span.overlaps(period)),
    heard: @heard.filter(it => period.has(it.at)),
  }
}
