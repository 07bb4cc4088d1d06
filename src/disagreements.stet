// Finds the pairs of logs that disagree, as they do when a clock is further off than its log says.
import ./callsigns { Callsign }
import ./links
import ./logs { Reception, StationLog }
import ./state { State }
import ./stations { covers, may_be_of, Station }
import ./timing { Span }
import ./windows { Window, Windows }

spec fn is_covered(reception: Reception, error: Int, sender: Callsign, log: StationLog) -> Bool {
  reception.sender == sender and covers(log, timing.all_time, reception.at, reception.at, error)
}

spec fn is_matched(state: State, reception: Reception, error: Int) -> Bool {
  any log: StationLog {
    state.holds(reception.sender, log) and any it in log.sent {
      may_be_of(reception, it.frame, it.span.end, log.clock_error + error)
    }
  }
}

// Whether a log of the sender's disagrees with a receiver's.
pub spec fn disagree(state: State, sender: Callsign, theirs: StationLog, own: StationLog) -> Bool {
  covered = own.heard.count(it => is_covered(it, own.clock_error, sender, theirs))
  unmatched = own.heard.count(it => {
    is_covered(it, own.clock_error, sender, theirs) and not is_matched(state, it, own.clock_error)
  })

  covered > 0 and 20 * unmatched >= covered
}

// What each station sent, by the whole of each log that overlaps `period`.
pub type Senders { period: Span, stations: Map<Callsign, Station> }

pub fn Senders.new(state: State, period: Span) -> Senders {
  Senders { period, stations: Map.of(state.stations(), it => (it, sender(state, it, period))) }
}

fn sender(state: State, callsign: Callsign, period: Span) -> Station {
  var whole = period
  for it in state.spans_overlapping(callsign, period) {
    whole = Span { start: min(whole.start, it.start), end: max(whole.end, it.end) }
  }

  // A reception that one of those logs covers may be of a frame in a neighboring log.
  reach = whole.widened(2 * timing.max_clock_error)
  logs = state.map_logs(callsign, reach, log => log.without_receptions())
  Station(callsign, logs, timing.all_time, Set(), Windows([]))
}

// Under each sender, the time that one of its logs shares with one of the receiver's, if the two
// disagree. A station's logs don't overlap, so a time is enough to name the pair.
pub fn Senders.disagreements_with(self, state: State, receiver: Callsign) -> Windows<Callsign> {
  Windows(state.map_logs(receiver, @period, own => @disagreements_in(own)).join([]))
}

data Matches { matched: Size = 0, strays: Size = 0 }

fn Senders.disagreements_in(self, own: StationLog) -> List<Window<Callsign>> {
  var by_log = Map<(Callsign, Span), Matches>()
  for it in own.heard {
    station = @stations.get(it.sender) else continue
    theirs = station.log_around(timing.all_time, it.at, it.at, own.clock_error) else continue
    if not theirs.span.overlaps(@period) { continue }

    edit matches = by_log.get_or_insert((it.sender, theirs.span), Matches {})
    if station.has_match_for(it, own.clock_error) {
      matches.matched += 1
    } else {
      matches.strays += 1
    }
  }

  by_log.filter_map(((key, span), it) => {
    if not links.has_many_strays(it.matched, it.strays) { return none }
    Window { key, start: max(span.start, own.span.start), end: min(span.end, own.span.end) }
  })
}
