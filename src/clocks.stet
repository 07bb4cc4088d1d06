// Decides which logs are set, and gives the reports each log with its times as they should take
// them.
import ./callsigns { Callsign }
import ./fixes { Range }
import ./logs { LogName, StationLog }
import ./state { State }
import ./timing { ClockError, Span }
import ./used_logs { as_sent, Setting, UsedLog }

// No entry is moved further than this.
pub const max_move = timing.max_clock_error

// Whether it's what the range makes of the log. `fast` is its middle, rounded down.
spec fn follows(setting: Setting, range: Range, saved: StationLog) -> Bool {
  fast = range.low + (range.high - range.low) / 2
  error = range.high - fast + range.wander
  if range.low <= range.high and error < saved.clock_error {
    setting.fast == fast and setting.clock_error == error
  } else {
    setting.fast == 0 and setting.clock_error == saved.clock_error
  }
}

// Whether it's how the reports should take a saved log, by all the logs that are saved.
pub spec fn is_setting(
  state: State,
  station: Callsign,
  saved: StationLog,
  setting: Setting,
) -> Bool {
  if saved.wander is none {
    setting.fast == 0 and setting.clock_error == saved.clock_error
  } else {
    any range: Range {
      range.is_of(state, station, saved) and follows(setting, range, saved)
    }
  }
}

// Whether it's one of the station's saved logs, whole, as the reports take it.
pub spec fn is_used(state: State, station: Callsign, log: UsedLog) -> Bool {
  setting = Setting { fast: log.fast, clock_error: log.clock_error }
  state.log_at(station, log.saved_span.start) is some(saved)
    and is_setting(state, station, saved, setting)
    and log.is_made_from(saved, setting)
}

// A log that isn't set is used as it was sent.
pub type Verdict = set(Setting) | conflict | unset

fn judge(range: Range, stated_error: ClockError) -> Verdict {
  if range.low > range.high { return :conflict }

  fast = (range.low + range.high).floor_div(2)
  clock_error = range.high - fast + range.wander
  if clock_error < stated_error { :set(Setting { fast, clock_error }) } else { :unset }
}

// It can read the logs that overlap `bearing_on` its period.
pub type Clocks {
  pub readonly state: read State,
  pub readonly period: Span,
  ranges: Map<LogName, Range>,
}

// A span that each of the station's logs overlaps, if it can bear on a report on `period`. A log
// that has entries in the period is judged whole, and so are the entries of its neighbors that are
// near its ends.
pub fn bearing_on(state: State, station: Callsign, period: Span) -> Span {
  var whole = period.widened(max_move)
  spans = state.spans_overlapping(station, whole)
  for done, it in spans {
    invariant every span in spans[..done] { whole.encloses(span) }

    whole = whole.joined_with(it)
  }

  whole.widened(4 * timing.max_clock_error)
}

pub fn Clocks.new(state: State, period: Span) -> Clocks {
  claim identical(result.state, state) and result.period == period

  wanted = state.stations().flat_map(station => {
    state.spans_overlapping(station, bearing_on(state, station, period))
      .map(span => (station, span))
  })

  Clocks { state, period, ranges: fixes.find_ranges(state, wanted) }
}

pub fn Clocks.verdict(self, station: Callsign, saved: StationLog) -> Verdict {
  if saved.wander is none { return :unset }

  range = @ranges.get((station, saved.span.start)) else panic("the log bears on the period")
  judge(range, saved.clock_error)
}

// `span` comes from `spans_overlapping`.
pub fn Clocks.read_log(self, station: Callsign, span: Span) -> UsedLog {
  @state.read_log(station, span, saved => {
    UsedLog(saved, if @verdict(station, saved) is :set(setting) { setting } else { as_sent(saved) })
  })
}
