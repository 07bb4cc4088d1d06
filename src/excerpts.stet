// The part of the saved logs that a report on a period needs. main_rules.stet proves that it's
// enough.
import ./callsigns { Callsign }
import ./clocks { Clocks, is_used }
import ./disagreements { disagree_at, is_in_period, Senders }
import ./logs { LogName }
import ./reach { may_reach }
import ./state { State }
import ./stations { Station }
import ./timing { Span, Time }
import ./used_logs { UsedLog }
import ./windows { Window }

data Part {
  callsign: Callsign,
  logs: List<UsedLog>,
  senders_heard: Set<Callsign>,
  disagreements: List<Window<LogName>>,
}

pub type Excerpt { period: Span, parts: List<Part> }

pub fn Excerpt.new(state: State, period: Span) -> Excerpt {
  clocks = Clocks(state, period)
  senders = Senders(clocks)
  parts = logs_in(clocks, reach.for_counting(period)).map(((callsign, logs)) => {
    Part {
      callsign,
      logs,
      senders_heard: state.senders_heard(callsign),
      disagreements: senders.disagreements_with(callsign),
    }
  })

  Excerpt { period, parts }
}

// Whether `cuts` has a part of each of the station's logs that may reach `period`, and nothing
// else.
spec fn gives(state: State, station: Callsign, cuts: [UsedLog], period: Span) -> Bool {
  (every cut in cuts {
    any log: UsedLog {
      is_used(state, station, log) and cut.is_cut_from(log, period)
    }
  })
    and every log: UsedLog {
      if is_used(state, station, log) and may_reach(log.saved_span, period) {
        any cut in cuts { cut.is_cut_from(log, period) }
      }
    }
}

// Each station that has logs that may reach `period`, with those logs cut to it.
fn logs_in(clocks: Clocks, period: Span) -> List<(Callsign, List<UsedLog>)> {
  spec state = clocks.state
  claim if state.is_valid() {
    every it in result { gives(state, it.0, it.1, period) }
  }

  claim if state.is_valid() {
    every station: Callsign {
      gives(state, station, [], period) or any it in result { it.0 == station }
    }
  }

  clocks.state.stations().filter_map(station => {
    cuts = cut_logs(clocks, station, period)
    if cuts.is_empty() { none } else { (station, cuts) }
  })
}

fn cut_logs(clocks: Clocks, station: Callsign, period: Span) -> List<UsedLog> {
  claim if clocks.state.is_valid() { gives(clocks.state, station, result, period) }

  clocks.state.spans_overlapping(station, reach.for_logs(period))
    .map(span => clocks.read_log(station, span).cut_to(period))
}

pub fn Excerpt.stations(self) -> List<Station> {
  @parts.map(it => Station(it.callsign, it.logs, @period, it.senders_heard, it.disagreements))
}

// ## What an excerpt holds

// Whether the station has all that the saved logs say about it, as far as that bears on `period`.
pub spec fn is_in_excerpt(station: Station, state: State, period: Span) -> Bool {
  station.period == period
    and (every name: LogName {
      every at: Time {
        if period.has(at) and is_in_period(state, name, period) {
          station.disagrees_with(name, at) == disagree_at(state, name, station.callsign, at)
        }
      }
    })
    and gives(state, station.callsign, station.logs, reach.for_counting(period))
    and every sender: Callsign {
      station.senders_heard.has(sender) == state.has_ever_logged(station.callsign, sender)
    }
}

// Whether each of them does, and none is missing that has logs near `period`.
pub spec fn is_excerpt(stations: [Station], state: State, period: Span) -> Bool {
  state.is_valid()
    and (every it in stations { is_in_excerpt(it, state, period) })
    and every callsign: Callsign {
      gives(state, callsign, [], reach.for_counting(period))
        or any it in stations { it.callsign == callsign }
    }
}

// This is what the proofs in main_rules.stet require.
pub proof fn new_excerpt_is_sound(state: State, period: Span) {
  require state.is_valid()
  claim if Excerpt(state, period) returns excerpt {
    if excerpt.stations() returns stations { is_excerpt(stations, state, period) }
  }
}
