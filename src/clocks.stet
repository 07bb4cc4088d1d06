// Decides which logs are set, and gives the reports each log with its times as they should take
// them.
import ./callsigns { Callsign }
import ./fixes { Range }
import ./logs { LogName, StationLog }
import ./reach
import ./state { State }
import ./timing { ClockError, Span }
import ./used_logs { as_sent, Setting, UsedLog }

// Whether it's what the range makes of the log. `fast` is its middle, rounded down.
spec fn follows(setting: Setting, range: Range, saved: StationLog) -> Bool {
  fast = range.low + (range.high - range.low) / 2
  error = range.high - fast + range.wander
  if range.low <= range.high and error < saved.clock_error {
    setting.fast == fast and setting.clock_error == error
  } else {
    setting.fast == 0 and setting.clock_error == saved.clock_error
  }
}

// Whether it's how the reports should take a saved log, by all the logs that are saved.
pub spec fn is_setting(
  state: State,
  station: Callsign,
  saved: StationLog,
  setting: Setting,
) -> Bool {
  if saved.wander is none {
    setting.fast == 0 and setting.clock_error == saved.clock_error
  } else {
    any range: Range {
      range.is_of(state, station, saved) and follows(setting, range, saved)
    }
  }
}

// Whether it's one of the station's saved logs, whole, as the reports take it.
pub spec fn is_used(state: State, station: Callsign, log: UsedLog) -> Bool {
  opaque

  claim if result {
    state.log_at(station, log.saved_span.start) is some(saved) and saved.span == log.saved_span
  }

  claim if result and state.is_valid() { log.is_near_saved_span() }

  setting = Setting { fast: log.fast, clock_error: log.clock_error }
  state.log_at(station, log.saved_span.start) is some(saved)
    and is_setting(state, station, saved, setting)
    and log.is_made_from(saved, setting)
}

// A saved log is used in just one way, and no two of a station's overlap, so nothing counts twice.
pub proof fn logs_are_used_once(state: State, station: Callsign, one: UsedLog, other: UsedLog) {
  require state.is_valid(), is_used(state, station, one), is_used(state, station, other)

  about is_used(state, station, one), is_used(state, station, other)
  claim if one.saved_span.overlaps(other.saved_span) { one == other }

  if one.saved_span.overlaps(other.saved_span)
      and state.log_at(station, one.saved_span.start) is some(saved) {
    // A log has only one range, unless that's empty, so it has only one setting.
    prove every a: Range {
      every b: Range {
        if a.is_of(state, station, saved) and b.is_of(state, station, saved) and a.low <= a.high {
          a == b
        }
      }
    }
  }
}

// A log that isn't set is used as it was sent.
pub type Verdict = set(Setting) | conflict | unset

pub fn Verdict.setting_for(self, saved: StationLog) -> Setting {
  if self is :set(setting) { setting } else { as_sent(saved) }
}

fn judge(range: Range, stated_error: ClockError) -> Verdict {
  if range.low > range.high { return :conflict }

  fast = (range.low + range.high).floor_div(2)
  clock_error = range.high - fast + range.wander
  if clock_error < stated_error { :set(Setting { fast, clock_error }) } else { :unset }
}

// It can read each log that may have entries in `reach.for_report` of its period.
pub type Clocks {
  pub readonly state: read State,
  pub readonly period: Span,
  ranges: Map<LogName, Range>,
}
  claim if @state.is_valid() {
    every name, range in @ranges {
      @state.log_at(name.0, name.1) is some(log) and range.is_of(@state, name.0, log)
    }
  }

pub fn Clocks.new(state: State, period: Span) -> Clocks {
  claim identical(result.state, state) and result.period == period

  wanted = state.stations().flat_map(station => {
    entries = reach.for_report(state, station, period)
    state.spans_overlapping(station, reach.for_logs(entries)).map(span => (station, span))
  })

  Clocks { state, period, ranges: fixes.find_ranges(state, wanted) }
}

pub fn Clocks.verdict(self, station: Callsign, saved: StationLog) -> Verdict {
  spec is_saved = @state.is_valid() and @state.holds(station, saved)
  claim if is_saved {
    is_setting(@state, station, saved, result.setting_for(saved))
  }

  claim if result is :set(setting) { setting.clock_error < saved.clock_error }
  claim if is_saved {
    (result is :conflict)
      == (saved.wander is not none
        and not any amount: Int { fixes.allows(@state, station, saved, amount) })
  }

  if saved.wander is none { return :unset }

  range = @ranges.get((station, saved.span.start)) else panic("the log bears on the period")
  prove if is_saved and range.low <= range.high { fixes.allows(@state, station, saved, range.low) }
  judge(range, saved.clock_error)
}

// `span` comes from `spans_overlapping`.
pub fn Clocks.read_log(self, station: Callsign, span: Span) -> UsedLog {
  claim if @state.is_valid() {
    is_used(@state, station, result) and result.saved_span.start == span.start
  }

  @state.read_log(
    station,
    span,
    saved => UsedLog(saved, @verdict(station, saved).setting_for(saved)),
  )
}
