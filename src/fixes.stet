// Works out how fast a steady log may be, from the frames that it shares with other logs. All of
// this goes by the logs as they were sent.
import ./callsigns { Callsign }
import ./logbooks { may_be_of }
import ./logs { FrameId, LogName, Reception, StationLog, Transmission }
import ./state { State }
import ./timing { ClockError, Span, Time }

// Whether `theirs` surely covers a reception in `own`, and `sent` is all that it could be there.
pub spec fn is_fix(
  reception: Reception,
  own: StationLog,
  sent: Transmission,
  theirs: StationLog,
) -> Bool {
  slack = own.clock_error + theirs.clock_error
  theirs.span.start <= reception.at - slack
    and reception.at + slack < theirs.span.end
    and theirs.sent.has(sent)
    and every it in theirs.sent {
      may_be_of(reception, it.frame, it.span.end, slack) == (it == sent)
    }
}

// Whether any fix that this reception gives lets the named log be fast by `amount`.
pub spec fn reception_allows(
  state: State,
  receiver: Callsign,
  own: StationLog,
  reception: Reception,
  name: LogName,
  wander: Int,
  amount: Int,
) -> Bool {
  opaque
  every theirs: StationLog {
    every sent in theirs.sent {
      if state.holds(reception.sender, theirs) and is_fix(reception, own, sent, theirs) {
        (name != (receiver, own.span.start)
            or (reception.at - sent.span.end - amount).abs() <= wander + theirs.clock_error)
          and (name != (reception.sender, theirs.span.start)
            or (sent.span.end - reception.at - amount).abs() <= wander + own.clock_error)
      }
    }
  }
}

spec fn log_allows(
  state: State,
  receiver: Callsign,
  own: StationLog,
  name: LogName,
  wander: Int,
  amount: Int,
) -> Bool {
  every it in own.heard {
    reception_allows(state, receiver, own, it, name, wander, amount)
  }
}

spec fn station_allows(
  state: State,
  receiver: Callsign,
  name: LogName,
  wander: Int,
  amount: Int,
) -> Bool {
  every own: StationLog {
    if state.holds(receiver, own) { log_allows(state, receiver, own, name, wander, amount) }
  }
}

// Whether `amount` is in the range of a steady log.
pub spec fn allows(state: State, station: Callsign, log: StationLog, amount: Int) -> Bool {
  log.wander is some(wander) and amount.abs() <= log.clock_error and every receiver: Callsign {
    station_allows(state, receiver, (station, log.span.start), wander, amount)
  }
}

// The amounts that a log with this wander may be fast by, ends included. It's empty if they cross.
pub data Range { low: Int, high: Int, wander: ClockError }

pub spec fn Range.is_of(self, state: State, station: Callsign, log: StationLog) -> Bool {
  log.wander == @wander and every amount: Int {
    (@low <= amount <= @high) == allows(state, station, log, amount)
  }
}

// The log had a frame end `ahead` of where a log with `their_error` had it.
fn Range.narrow(edit self, ahead: Int, their_error: ClockError) {
  @low = max(@low, ahead - @wander - their_error)
  @high = min(@high, ahead + @wander + their_error)
}

type Ranges = Map<LogName, Range>

// The range of each of these saved logs that's steady.
pub fn find_ranges(state: State, wanted: [(Callsign, Span)]) -> Map<LogName, Range> {
  claim if state.is_valid() {
    every name, range in result {
      state.log_at(name.0, name.1) is some(log) and range.is_of(state, name.0, log)
    }
  }

  var ranges = Ranges(), extent: Span? = none
  for (station, span) in wanted {
    invariant every name, range in ranges {
      state.log_at(name.0, name.1) is some(log)
        and log.wander == range.wander
        and range.low == -log.clock_error
        and range.high == log.clock_error
        and extent is some(it)
        and it.encloses(log.span)
    }

    (logged, wander, error) =
      state.read_log(station, span, log => (log.span, log.wander, log.clock_error))
    ranges[(station, span.start)] = Range { low: -error, high: error, wander: wander else continue }
    extent = logged.joined_with(extent else logged)
  }

  if extent is some(span) { narrow_all(edit ranges, state, span) }
  ranges
}

// Whether each range is for a saved log that's inside `extent`.
spec fn are_inside(ranges: Ranges, state: State, extent: Span) -> Bool {
  state.is_valid() and every name, _ in ranges {
    state.log_at(name.0, name.1) is some(log) and extent.encloses(log.span)
  }
}

// Whether each range is as it was, less the amounts that `keeps` rules out.
spec fn are_narrowed(ranges: Ranges, before: Ranges, keeps: fn(LogName, Int, Int) -> Bool) -> Bool {
  (every name: LogName { ranges.has(name) == before.has(name) }) and every name, range in ranges {
    before.get(name) is some(was) and range.wander == was.wander and every amount: Int {
      (range.low <= amount <= range.high)
        == (was.low <= amount <= was.high and keeps(name, was.wander, amount))
    }
  }
}

// A reception that gives a fix is inside both logs, so only those that overlap `extent` are read.
fn narrow_all(edit ranges: Ranges, state: State, extent: Span) {
  claim if are_inside(old ranges, state, extent) {
    are_narrowed(ranges, old ranges, (name, wander, amount) => every receiver: Callsign {
      station_allows(state, receiver, name, wander, amount)
    })
  }

  stations = state.stations()
  index = FrameIndex(state, extent)
  for done, receiver in stations {
    invariant if are_inside(old ranges, state, extent) {
      are_narrowed(ranges, old ranges, (name, wander, amount) => every it in stations[..done] {
        station_allows(state, it, name, wander, amount)
      })
    }

    narrow_by_station(edit ranges, receiver, index)
  }
}

fn narrow_by_station(edit ranges: Ranges, receiver: Callsign, index: FrameIndex) {
  spec state = index.state
  claim if are_inside(old ranges, state, index.extent) {
    are_narrowed(
      ranges,
      old ranges,
      (name, wander, amount) => station_allows(state, receiver, name, wander, amount),
    )
  }

  spans = index.state.spans_overlapping(receiver, index.extent)
  for done, span in spans {
    invariant if are_inside(old ranges, state, index.extent) {
      are_narrowed(ranges, old ranges, (name, wander, amount) => every it in spans[..done] {
        state.log_at(receiver, it.start) is some(own)
          and log_allows(state, receiver, own, name, wander, amount)
      })
    }

    index.state.read_log(receiver, span, own => narrow_by_log(edit ranges, receiver, own, index))
  }

  prove if are_inside(old ranges, state, index.extent) {
    every name, range in old ranges {
      every own: StationLog {
        every amount: Int {
          if state.holds(receiver, own) and not own.span.overlaps(index.extent) {
            log_allows(state, receiver, own, name, range.wander, amount)
          }
        }
      }
    }
  }
}

fn narrow_by_log(edit ranges: Ranges, receiver: Callsign, own: StationLog, index: FrameIndex) {
  spec state = index.state
  spec is_sound = are_inside(old ranges, state, index.extent) and state.holds(receiver, own)
  claim if is_sound {
    are_narrowed(
      ranges,
      old ranges,
      (name, wander, amount) => log_allows(state, receiver, own, name, wander, amount),
    )
  }

  for done, reception in own.heard {
    invariant if is_sound {
      are_narrowed(ranges, old ranges, (name, wander, amount) => every it in own.heard[..done] {
        reception_allows(state, receiver, own, it, name, wander, amount)
      })
    }

    narrow_by_reception(edit ranges, receiver, own, reception, index)
  }
}

fn narrow_by_reception(
  edit ranges: Ranges,
  receiver: Callsign,
  own: StationLog,
  reception: Reception,
  index: FrameIndex,
) {
  spec state = index.state
  claim if are_inside(old ranges, state, index.extent)
      and state.holds(receiver, own)
      and own.heard.has(reception) {
    are_narrowed(
      ranges,
      old ranges,
      (name, wander, amount) => reception_allows(
        state, receiver, own, reception, name, wander, amount,
      ),
    )
  }

  theirs = index.log_at(reception.sender, reception.at) else return
  proof if state.is_valid() and state.log_at(reception.sender, theirs.span.start) is some(log) {
    same_fix(theirs, log, reception, own)
  }

  end = theirs.fix_for(reception, own.clock_error) else return
  if edit ranges.get((receiver, own.span.start)) is some(range) {
    range.narrow(reception.at - end, theirs.clock_error)
  }

  if edit ranges.get((reception.sender, theirs.span.start)) is some(range) {
    range.narrow(end - reception.at, own.clock_error)
  }
}

// ## Finding the transmission

// When each of one log's frames ended, in order of checksum and then time.
type FrameEnds { span: Span, clock_error: ClockError, ends: List<(FrameId, Time)> }
  claim every j in 0..@ends.size {
    every i in 0..j { @ends[i] < @ends[j] }
  }

spec fn FrameEnds.are_of(self, log: StationLog) -> Bool {
  @span == log.span and @clock_error == log.clock_error and every end: (FrameId, Time) {
    @ends.has(end) == any it in log.sent { it.frame == end.0 and it.span.end == end.1 }
  }
}

fn FrameEnds.new(log: StationLog) -> FrameEnds {
  claim result.are_of(log)

  proof logs.ends_are_in_order(log.sent)
  var ends: List<(FrameId, Time)> = log.sent.map(it => (it.frame, it.span.end))
  ends.sort()
  FrameEnds { span: log.span, clock_error: log.clock_error, ends }
}

// The end of the one frame that the reception could be, if this log surely covers it.
fn FrameEnds.fix_for(self, reception: Reception, their_error: ClockError) -> Time? {
  spec both_errors = @clock_error + their_error
  claim every end: Time {
    (result == end)
      == (@span.start <= reception.at - both_errors
        and reception.at + both_errors < @span.end
        and @ends.has((reception.frame, end))
        and every it in @ends {
          may_be_of(reception, it.0, it.1, both_errors) == (it == (reception.frame, end))
        })
  }

  slack = @clock_error + their_error
  (first, last) = (reception.at - slack, reception.at + slack)
  if not @span.has(first) or not @span.has(last) { return none }

  at = @ends.partition_point(it => it < (reception.frame, first))
  found = try @ends.get(at)
  has_another = @ends.get(at + 1) is some(next) and next <= (reception.frame, last)
  if found <= (reception.frame, last) and not has_another { found.1 } else { none }
}

proof fn same_fix(ends: FrameEnds, theirs: StationLog, reception: Reception, own: StationLog) {
  require ends.are_of(theirs)
  claim every sent in theirs.sent {
    is_fix(reception, own, sent, theirs)
      == (sent.frame == reception.frame
        and ends.fix_for(reception, own.clock_error) == sent.span.end)
  }

  claim if ends.fix_for(reception, own.clock_error) is some(end) {
    any sent in theirs.sent { sent.frame == reception.frame and sent.span.end == end }
  }

  logs.ends_are_in_order(theirs.sent)
}

type InOrder = List<FrameEnds>
  where every i in 1..it.size { it[i - 1].span.end <= it[i].span.start }

// The frames in each station's logs that overlap `extent`.
type FrameIndex { state: read State, extent: Span, logs: Map<Callsign, InOrder> }
  claim if @state.is_valid() {
    every station: Callsign {
      if @logs.get(station) is some(it) {
        are_frame_ends_in(it, @state, station, @extent)
      } else {
        are_frame_ends_in([], @state, station, @extent)
      }
    }
  }

// Whether each is of one of the station's logs, and they include all that overlap `extent`.
spec fn are_frame_ends_in(all: [FrameEnds], state: State, station: Callsign, extent: Span) -> Bool {
  (every it in all {
    state.log_at(station, it.span.start) is some(log) and it.are_of(log)
  })
    and every log: StationLog {
      if state.holds(station, log) and log.span.overlaps(extent) {
        any it in all { it.span == log.span }
      }
    }
}

fn FrameIndex.new(state: State, extent: Span) -> FrameIndex {
  claim identical(result.state, state) and result.extent == extent

  var by_station = Map<Callsign, InOrder>()
  stations = state.stations()
  for station in stations {
    invariant every key, it in by_station {
      not state.is_valid() or are_frame_ends_in(it, state, key, extent)
    }

    by_station[station] = frame_ends_in(state, station, extent)
  }

  FrameIndex { state, extent, logs: by_station }
}

fn frame_ends_in(state: State, station: Callsign, extent: Span) -> InOrder {
  claim if state.is_valid() { are_frame_ends_in(result, state, station, extent) }

  var all = List<FrameEnds>()
  spans = state.spans_overlapping(station, extent)
  for done, span in spans {
    invariant if state.is_valid() {
      every i in 0..done {
        all[i].span == spans[i]
          and state.log_at(station, spans[i].start) is some(log)
          and all[i].are_of(log)
      }
    }

    all.push(state.read_log(station, span, log => FrameEnds(log)))
  }

  all
}

// The only one of the station's logs that may have that time in its span.
fn FrameIndex.log_at(self, station: Callsign, at: Time) -> read FrameEnds? {
  claim if @state.is_valid() and result is some(it) {
    @state.log_at(station, it.span.start) is some(log) and it.are_of(log)
  }

  claim if @state.is_valid() {
    every log: StationLog {
      if @state.holds(station, log) and log.span.has(at) and @extent.has(at) {
        result is some(it) and it.span == log.span
      }
    }
  }

  all = try @logs.get(station)

  all.get(all.partition_point(it => it.span.end <= at))
}
