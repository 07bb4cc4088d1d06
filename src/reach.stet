// How far an entry can be from its log, and from the entries that it bears on. This decides how
// much of the saved logs a report has to read. All the distances are in milliseconds.
import ./callsigns { Callsign }
import ./state { State }
import ./timing { Span }

// ## From a log to its entries

// Setting moves no entry further than this. A reception is inside its log as that was sent, so it's
// never further outside than this.
pub const max_move = timing.max_clock_error

// A transmission may cross its log's start or end, so it can be further out by its airtime.
pub const max_overhang = timing.max_airtime + max_move

// Every log that may have entries in `span`, once it's set, overlaps this.
pub fn for_logs(span: Span) -> Span { span.widened(max_overhang) }

// Whether a log that was sent with `log_span` may have entries in `span`, once it's set.
pub fn may_reach(log_span: Span, span: Span) -> Bool { log_span.overlaps(for_logs(span)) }

// ## From one entry to another

// Two logs' times for the same moment are at most this far apart.
const max_slack = 2 * timing.max_clock_error

// It has every frame that a reception in `span` could be.
pub fn for_matching(span: Span) -> Span { span.widened(max_slack) }

// It has every entry that can bear on a frame in `period`. An overlap allows for the slack once,
// and an identical frame for twice that.
pub fn for_counting(period: Span) -> Span { period.widened(2 * max_slack) }

// It has all of one station's entries that a report on `period` may read. That's more than it
// counts by, since a log that may reach the period is matched whole, to see if it disagrees.
pub fn for_report(state: State, station: Callsign, period: Span) -> Span {
  claim result.encloses(for_counting(period))
  claim if state.is_valid() {
    every start: Int {
      if state.log_at(station, start) is some(log) and may_reach(log.span, period) {
        result.encloses(for_matching(log.span))
      }
    }
  }

  var whole = for_logs(period)
  spans = state.spans_overlapping(station, whole)
  for done, it in spans {
    invariant every span in spans[..done] { whole.encloses(span) }

    whole = whole.joined_with(it)
  }

  for_matching(whole)
}
