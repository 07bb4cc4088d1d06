// A station's logs as the reports take them, with only their entries in some span.
import ./callsigns { Callsign }
import ./clocks { Clocks, is_used }
import ./reach { may_reach }
import ./state { State }
import ./timing { Span }
import ./used_logs { Kept, UsedLog }

// Whether `cuts` has a part of each of the station's logs that may reach `span`, and nothing else.
pub spec fn are_cuts(
  cuts: [UsedLog],
  state: State,
  station: Callsign,
  span: Span,
  kept: Kept,
) -> Bool {
  (every cut in cuts {
    any log: UsedLog {
      is_used(state, station, log) and cut.is_cut_from(log, span, kept)
    }
  })
    and every log: UsedLog {
      if is_used(state, station, log) and may_reach(log.saved_span, span) {
        any cut in cuts { cut.is_cut_from(log, span, kept) }
      }
    }
}

pub fn cut_logs(clocks: Clocks, station: Callsign, span: Span, kept: Kept) -> List<UsedLog> {
  claim if clocks.state.is_valid() { are_cuts(result, clocks.state, station, span, kept) }

  clocks.state.spans_overlapping(station, reach.for_logs(span))
    .map(it => clocks.read_log(station, it).cut_to(span, kept))
}
