// The part of the saved logs that a report on a period needs. main_rules.stet proves that it's
// enough.
import ./callsigns { Callsign }
import ./clocks { Clocks }
import ./cuts { are_cuts, cut_logs }
import ./disagreements { CrossCheck, disagree_at, is_in_period }
import ./logs { LogName }
import ./reach
import ./state { State }
import ./stations { Station }
import ./timing { Span, Time }
import ./used_logs { UsedLog }
import ./windows { Window }

data Part {
  callsign: Callsign,
  logs: List<UsedLog>,
  senders_heard: Set<Callsign>,
  disagreements: List<Window<LogName>>,
}

pub type Excerpt { period: Span, parts: List<Part> }

pub fn Excerpt.new(state: State, period: Span) -> Excerpt {
  clocks = Clocks(state, period)
  cross_check = CrossCheck(clocks)
  parts = logs_in(clocks, reach.for_counting(period)).map(((callsign, logs)) => {
    Part {
      callsign,
      logs,
      senders_heard: state.senders_heard(callsign),
      disagreements: cross_check.windows_for(callsign),
    }
  })

  Excerpt { period, parts }
}

// Each station that has logs that may reach `period`, with those logs cut to it.
fn logs_in(clocks: Clocks, period: Span) -> List<(Callsign, List<UsedLog>)> {
  spec state = clocks.state
  claim if state.is_valid() {
    every it in result { are_cuts(it.1, state, it.0, period, :everything) }
  }

  claim if state.is_valid() {
    every station: Callsign {
      are_cuts([], state, station, period, :everything) or any it in result { it.0 == station }
    }
  }

  clocks.state.stations().filter_map(station => {
    logs = cut_logs(clocks, station, period, :everything)
    if logs.is_empty() { none } else { (station, logs) }
  })
}

pub fn Excerpt.stations(self) -> List<Station> {
  @parts.map(it => Station(it.callsign, it.logs, @period, it.senders_heard, it.disagreements))
}

// ## What an excerpt holds

// Whether the station has all that the saved logs say about it, as far as that bears on `period`.
pub spec fn is_in_excerpt(station: Station, state: State, period: Span) -> Bool {
  station.period == period
    and (every name: LogName {
      every at: Time {
        if period.has(at) and is_in_period(state, name, period) {
          station.disagrees_with(name, at) == disagree_at(state, name, station.callsign, at)
        }
      }
    })
    and are_cuts(
      station.logbook.logs,
      state,
      station.callsign,
      reach.for_counting(period),
      :everything,
    )
    and every sender: Callsign {
      station.senders_heard.has(sender) == state.has_ever_logged(station.callsign, sender)
    }
}

// Whether each of them does, and none is missing that has logs near `period`.
pub spec fn is_excerpt(stations: [Station], state: State, period: Span) -> Bool {
  state.is_valid()
    and (every it in stations { is_in_excerpt(it, state, period) })
    and every callsign: Callsign {
      are_cuts([], state, callsign, reach.for_counting(period), :everything)
        or any it in stations { it.callsign == callsign }
    }
}

// This is what the proofs in main_rules.stet require.
pub proof fn new_excerpt_is_sound(state: State, period: Span) {
  require state.is_valid()
  claim if Excerpt(state, period) returns excerpt {
    if excerpt.stations() returns stations { is_excerpt(stations, state, period) }
  }
}
