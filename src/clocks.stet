// Says how the reports take each saved log's times.
import ./callsigns { Callsign }
import ./state { State }
import ./timing { Span }
import ./used_logs { as_sent, UsedLog }

// Whether it's one of the station's saved logs, whole, as the reports take it.
pub spec fn is_used(state: State, station: Callsign, log: UsedLog) -> Bool {
  state.log_at(station, log.saved_span.start) is some(saved)
    and log.is_made_from(saved, as_sent(saved))
}

// `span` comes from `spans_overlapping`.
pub fn read_log(state: State, station: Callsign, span: Span) -> UsedLog {
  state.read_log(station, span, saved => UsedLog(saved, as_sent(saved)))
}
