// Sums up how each station's clock stands, for CLOCKS.
import ./callsigns { Callsign }
import ./clocks { Clocks }
import ./disagreements { CrossCheck }
import ./logs { StationLog }
import ./reach
import ./state { State }
import ./timing { ClockError, Offset, Span }

// It's about the station's logs that overlap the period, as they were sent.
pub data ClockCheck {
  station: Callsign,
  logs: Size = 0,
  fasts: List<Offset> = [],  // One for each log that's set.
  conflicts: Size = 0,
  largest_error: ClockError = 0,
  disagrees_with: Set<Callsign> = Set(),
}

// Returns one for each station that has such logs, in order.
pub fn check_all(state: State, period: Span) -> List<ClockCheck> {
  considered = state.stations().flat_map(station => {
    state.spans_overlapping(station, period).map(span => (station, span))
  })

  // Two logs that disagree are no further apart than the receiver's entries were moved.
  var extent = period
  for (_, span) in considered { extent = extent.joined_with(span) }
  clocks = Clocks(state, extent.widened(reach.max_move))

  var checks = Map<Callsign, ClockCheck>()
  for (station, span) in considered {
    edit check = checks.get_or_insert(station, ClockCheck { station })
    state.read_log(station, span, saved => check.count(saved, clocks))
  }

  cross_check = CrossCheck(clocks)
  for receiver in state.stations() {
    for it in cross_check.disagreements_with(receiver) {
      if it.senders_log.overlaps(period) { checks[it.sender].disagrees_with.add(receiver) }
      if it.receivers_log.overlaps(period) { checks[receiver].disagrees_with.add(it.sender) }
    }
  }

  checks.values()
}

fn ClockCheck.count(edit self, saved: StationLog, clocks: Clocks) {
  var error = saved.clock_error
  match clocks.verdict(@station, saved) {
    :set(setting) => {
      @fasts.push(setting.fast)
      error = setting.clock_error
    }
    :conflict => @conflicts += 1
    :unset => {}
  }

  @logs += 1
  @largest_error = max(@largest_error, error)
}
