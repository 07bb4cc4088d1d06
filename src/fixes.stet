// Works out how fast a steady log may be, from the frames that it shares with other logs. All of
// this goes by the logs as they were sent.
import ./callsigns { Callsign }
import ./logs { FrameId, LogName, Reception, StationLog, Transmission }
import ./state { State }
import ./stations { may_be_of }
import ./timing { ClockError, Span, Time }

// Whether `theirs` surely covers a reception in `own`, and `sent` is all that it could be there.
pub spec fn is_fix(
  reception: Reception,
  own: StationLog,
  sent: Transmission,
  theirs: StationLog,
) -> Bool {
  slack = own.clock_error + theirs.clock_error
  theirs.span.start <= reception.at - slack
    and reception.at + slack < theirs.span.end
    and theirs.sent.has(sent)
    and every it in theirs.sent {
      may_be_of(reception, it.frame, it.span.end, slack) == (it == sent)
    }
}

// Whether any fix that this reception gives lets the named log be fast by `amount`.
pub spec fn reception_allows(
  state: State,
  receiver: Callsign,
  own: StationLog,
  reception: Reception,
  name: LogName,
  wander: Int,
  amount: Int,
) -> Bool {
  every theirs: StationLog {
    every sent in theirs.sent {
      if state.holds(reception.sender, theirs) and is_fix(reception, own, sent, theirs) {
        (name != (receiver, own.span.start)
            or (reception.at - sent.span.end - amount).abs() <= wander + theirs.clock_error)
          and (name != (reception.sender, theirs.span.start)
            or (sent.span.end - reception.at - amount).abs() <= wander + own.clock_error)
      }
    }
  }
}

// Whether `amount` is in the range of a steady log.
pub spec fn allows(state: State, station: Callsign, log: StationLog, amount: Int) -> Bool {
  log.wander is some(wander) and amount.abs() <= log.clock_error and every receiver: Callsign {
    every own: StationLog {
      every it in own.heard {
        if state.holds(receiver, own) {
          reception_allows(state, receiver, own, it, (station, log.span.start), wander, amount)
        }
      }
    }
  }
}

// The amounts that a log with this wander may be fast by, ends included. It's empty if they cross.
pub data Range { low: Int, high: Int, wander: ClockError }

pub spec fn Range.is_of(self, state: State, station: Callsign, log: StationLog) -> Bool {
  log.wander == @wander and every amount: Int {
    (@low <= amount <= @high) == allows(state, station, log, amount)
  }
}

// The log had a frame end `ahead` of where a log with `their_error` had it.
fn Range.narrow(edit self, ahead: Int, their_error: ClockError) {
  @low = max(@low, ahead - @wander - their_error)
  @high = min(@high, ahead + @wander + their_error)
}

// The range of each of these saved logs that's steady.
pub fn find_ranges(state: State, wanted: [(Callsign, Span)]) -> Map<LogName, Range> {
  var ranges = Map<LogName, Range>(), extent: Span? = none
  for (station, span) in wanted {
    (wander, error) = state.read_log(station, span, log => (log.wander, log.clock_error))
    ranges[(station, span.start)] = Range { low: -error, high: error, wander: wander else continue }
    extent = span.joined_with(extent else span)
  }

  // A reception that gives a fix is inside both logs.
  if extent is some(span) { narrow_all(edit ranges, state, span) }
  ranges
}

fn narrow_all(edit ranges: Map<LogName, Range>, state: State, extent: Span) {
  stations = state.stations()
  senders = Map.of(stations, it => (it, frame_ends_in(state, it, extent)))
  for receiver in stations {
    for span in state.spans_overlapping(receiver, extent) {
      state.read_log(receiver, span, own => narrow_by(edit ranges, receiver, own, senders))
    }
  }
}

fn narrow_by(
  edit ranges: Map<LogName, Range>,
  receiver: Callsign,
  own: StationLog,
  senders: Map<Callsign, List<FrameEnds>>,
) {
  for reception in own.heard {
    sender = senders.get(reception.sender) else continue
    theirs = sender.get(sender.partition_point(it => it.span.end <= reception.at)) else continue
    end = theirs.fix_for(reception, own.clock_error) else continue
    if edit ranges.get((receiver, own.span.start)) is some(range) {
      range.narrow(reception.at - end, theirs.clock_error)
    }

    if edit ranges.get((reception.sender, theirs.span.start)) is some(range) {
      range.narrow(end - reception.at, own.clock_error)
    }
  }
}

// When each of one log's frames ended, in order of checksum and then time.
type FrameEnds { span: Span, clock_error: ClockError, ends: List<(FrameId, Time)> }

fn FrameEnds.new(log: StationLog) -> FrameEnds {
  var ends: List<(FrameId, Time)> = log.sent.map(it => (it.frame, it.span.end))
  ends.sort()
  FrameEnds { span: log.span, clock_error: log.clock_error, ends }
}

fn frame_ends_in(state: State, station: Callsign, extent: Span) -> List<FrameEnds> {
  state.spans_overlapping(station, extent)
    .map(span => state.read_log(station, span, log => FrameEnds(log)))
}

// The end of the one frame that the reception could be, if this log surely covers it.
fn FrameEnds.fix_for(self, reception: Reception, their_error: ClockError) -> Time? {
  slack = @clock_error + their_error
  (first, last) = (reception.at - slack, reception.at + slack)
  if not @span.has(first) or not @span.has(last) { return none }

  at = @ends.partition_point(it => it < (reception.frame, first))
  found = try @ends.get(at)
  has_another = @ends.get(at + 1) is some(next) and next <= (reception.frame, last)
  if found <= (reception.frame, last) and not has_another { found.1 } else { none }
}
