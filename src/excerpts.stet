// The part of the saved logs that a report on a period needs.
import ./callsigns { Callsign }
import ./logs { StationLog }
import ./state { State }
import ./stations { Station }
import ./timing { Span }

// How far outside a period an entry can be, and still bear on a frame that's inside it. An overlap
// allows for two clocks' errors, and an identical frame for twice that.
const margin = 4 * timing.max_clock_error

pub type Excerpt { period: Span, logs: List<(Callsign, List<StationLog>)> }

pub fn Excerpt.new(state: State, period: Span) -> Excerpt {
  Excerpt { period, logs: state.logs_in(period.widened(margin)) }
}

pub fn Excerpt.stations(self) -> List<Station> {
  @logs.map(((callsign, own_logs)) => Station(callsign, own_logs, @period))
}
