// Finds the pairs of logs that disagree, as they do when a clock is further off than its log says.
import ./callsigns { Callsign }
import ./clocks { Clocks, is_used }
import ./cuts { are_cuts, cut_logs }
import ./links
import ./logbooks { covers, Logbook, may_be_of }
import ./logs { LogName, Reception }
import ./reach { may_reach }
import ./state { State }
import ./timing { ClockError, Span, Time }
import ./used_logs { UsedLog }
import ./windows { around, Window }

spec fn is_covered(reception: Reception, error: Int, sender: Callsign, log: UsedLog) -> Bool {
  reception.sender == sender and covers(log, timing.all_time, reception.at, reception.at, error)
}

spec fn is_matched(state: State, reception: Reception, error: Int) -> Bool {
  any log: UsedLog {
    is_used(state, reception.sender, log) and any it in log.sent {
      may_be_of(reception, it.frame, it.span.end, log.clock_error + error)
    }
  }
}

spec fn count_covered(heard: [Reception], error: Int, sender: Callsign, log: UsedLog) -> Int {
  heard.count(it => is_covered(it, error, sender, log))
}

spec fn count_unmatched(
  state: State,
  heard: [Reception],
  error: Int,
  sender: Callsign,
  log: UsedLog,
) -> Int {
  heard.count(it => is_covered(it, error, sender, log) and not is_matched(state, it, error))
}

// Whether a log of the sender's disagrees with a receiver's.
pub spec fn disagree(state: State, sender: Callsign, theirs: UsedLog, own: UsedLog) -> Bool {
  covered = count_covered(own.heard, own.clock_error, sender, theirs)
  covered > 0 and 20 * count_unmatched(state, own.heard, own.clock_error, sender, theirs) >= covered
}

// Whether a sender's log disagrees with the one that the receiver was keeping at that time.
pub spec fn disagree_at(state: State, name: LogName, receiver: Callsign, at: Int) -> Bool {
  any own: UsedLog {
    is_used(state, receiver, own) and disagrees_at(state, name, own, at)
  }
}

spec fn disagrees_at(state: State, name: LogName, own: UsedLog, at: Int) -> Bool {
  own.saved_span.start <= at < own.saved_span.end and any theirs: UsedLog {
    is_used(state, name.0, theirs)
      and theirs.saved_span.start == name.1
      and disagree(state, name.0, theirs, own)
  }
}

pub spec fn is_in_period(state: State, name: LogName, period: Span) -> Bool {
  state.log_at(name.0, name.1) is some(log) and may_reach(log.span, period)
}

// ## What the senders say

// Checks any station's receptions against what their senders logged. It has the frames of each log
// that may reach the clocks' period, and the nearest frames of that log's neighbors.
pub type CrossCheck { pub readonly clocks: read Clocks, sent: Map<Callsign, Logbook> }
  claim if @clocks.state.is_valid() {
    every callsign: Callsign {
      if @sent.get(callsign) is some(it) {
        are_enough_to_match(it.logs, @clocks.state, callsign, @clocks.period)
      } else {
        every log: UsedLog { not is_used(@clocks.state, callsign, log) }
      }
    }
  }

// Whether these are the station's logs, with every frame that could match a reception that's
// covered by one that may reach the period.
spec fn are_enough_to_match(
  logs: [UsedLog],
  state: State,
  station: Callsign,
  period: Span,
) -> Bool {
  any span: Span {
    are_cuts(logs, state, station, span, :transmissions) and every inside: UsedLog {
      if is_used(state, station, inside) and may_reach(inside.saved_span, period) {
        span.encloses(reach.for_matching(inside.saved_span))
      }
    }
  }
}

pub fn CrossCheck.new(clocks: Clocks) -> CrossCheck {
  claim identical(result.clocks, clocks)

  (state, period) = (clocks.state, clocks.period)
  var sent = Map<Callsign, Logbook>()
  callsigns = state.stations()
  for callsign in callsigns {
    invariant every key, it in sent {
      not state.is_valid() or are_enough_to_match(it.logs, state, key, period)
    }

    sent[callsign] = frames_sent_by(clocks, callsign)
  }

  CrossCheck { clocks, sent }
}

fn frames_sent_by(clocks: Clocks, callsign: Callsign) -> Logbook {
  claim if clocks.state.is_valid() {
    are_enough_to_match(result.logs, clocks.state, callsign, clocks.period)
  }

  span = reach.for_report(clocks.state, callsign, clocks.period)
  Logbook(cut_logs(clocks, callsign, span, :transmissions))
}

// The span of the sender's log that surely covers the reception, if that may reach the period, and
// whether the reception is matched.
fn CrossCheck.check(self, reception: Reception, error: ClockError) -> (Span, Bool)? {
  claim if @clocks.state.is_valid() {
    every theirs: UsedLog {
      if is_used(@clocks.state, reception.sender, theirs)
          and may_reach(theirs.saved_span, @clocks.period) {
        (result is some(it) and it.0 == theirs.saved_span)
          == is_covered(reception, error, reception.sender, theirs)
      }
    }
  }

  claim if @clocks.state.is_valid() and result is some(it) {
    (any theirs: UsedLog {
      is_used(@clocks.state, reception.sender, theirs) and theirs.saved_span == it.0
    }) and it.1 == is_matched(@clocks.state, reception, error)
  }

  logbook = try @sent.get(reception.sender)
  theirs = try logbook.log_around(timing.all_time, reception.at, reception.at, error)
  if not may_reach(theirs.saved_span, @clocks.period) { return none }
  proof if @clocks.state.is_valid() {
    same_match(logbook.logs, @clocks.state, @clocks.period, theirs, reception, error)
  }

  (theirs.saved_span, logbook.has_match_for(reception, error, theirs))
}

// Any frame that the reception could be is in the part of the logs that was kept.
proof fn same_match(
  logs: [UsedLog],
  state: State,
  period: Span,
  theirs: UsedLog,
  reception: Reception,
  error: ClockError,
) {
  require state.is_valid(),
    are_enough_to_match(logs, state, reception.sender, period),
    logs.has(theirs)
  require may_reach(theirs.saved_span, period),
    is_covered(reception, error, reception.sender, theirs)

  spec is_listed = any log in logs {
    any it in log.sent {
      may_be_of(reception, it.frame, it.span.end, log.clock_error + error)
    }
  }

  claim is_matched(state, reception, error) == is_listed
}

// ## Where a receiver says otherwise

// The spans are those of the two logs as they were sent.
pub data Disagreement { sender: Callsign, senders_log: Span, receivers_log: Span }

// Whether it's between that log of a sender's, and the one that the receiver was keeping at `at`.
spec fn Disagreement.is_with(self, name: LogName, at: Int) -> Bool {
  @sender == name.0 and @senders_log.start == name.1 and @receivers_log.has(at)
}

// Under each sender's log, the span of each of the receiver's that disagrees with it. That's how a
// `Station` looks them up.
pub fn CrossCheck.windows_for(self, receiver: Callsign) -> List<Window<LogName>> {
  claim if @clocks.state.is_valid() {
    every name: LogName {
      every at: Time {
        if @clocks.period.has(at) and is_in_period(@clocks.state, name, @clocks.period) {
          (any it in result { it.meets(around(name, at, 0)) })
            == disagree_at(@clocks.state, name, receiver, at)
        }
      }
    }
  }

  @disagreements_with(receiver).map(it => Window {
    key: (it.sender, it.senders_log.start),
    start: it.receivers_log.start,
    end: it.receivers_log.end,
  })
}

// It looks at each of the receiver's logs that overlaps the period.
pub fn CrossCheck.disagreements_with(self, receiver: Callsign) -> List<Disagreement> {
  claim if @clocks.state.is_valid() {
    every name: LogName {
      every at: Time {
        if @clocks.period.has(at) and is_in_period(@clocks.state, name, @clocks.period) {
          (any it in result { it.is_with(name, at) })
            == disagree_at(@clocks.state, name, receiver, at)
        }
      }
    }
  }

  var found = List<Disagreement>()
  spans = @clocks.state.spans_overlapping(receiver, @clocks.period)
  for done, span in spans {
    invariant if @clocks.state.is_valid() {
      every name: LogName {
        every at: Time {
          if @clocks.period.has(at) and is_in_period(@clocks.state, name, @clocks.period) {
            (any it in found { it.is_with(name, at) }) == any i in 0..done {
              any own: UsedLog {
                is_used(@clocks.state, receiver, own)
                  and own.saved_span == spans[i]
                  and disagrees_at(@clocks.state, name, own, at)
              }
            }
          }
        }
      }
    }

    found += @disagreements_in(@clocks.read_log(receiver, span))
  }

  found
}

fn CrossCheck.disagreements_in(self, own: UsedLog) -> List<Disagreement> {
  claim if @clocks.state.is_valid() {
    every name: LogName {
      every at: Time {
        if @clocks.period.has(at) and is_in_period(@clocks.state, name, @clocks.period) {
          (any it in result { it.is_with(name, at) }) == disagrees_at(@clocks.state, name, own, at)
        }
      }
    }
  }

  by_log = @matches_by_log(own)
  prove every key, it in by_log {
    every theirs: UsedLog {
      if @clocks.state.is_valid()
          and is_used(@clocks.state, key.0, theirs)
          and theirs.saved_span.start == key.1.start
          and may_reach(theirs.saved_span, @clocks.period) {
        theirs.saved_span == key.1
          and links.has_many_strays(it.matched, it.strays)
            == disagree(@clocks.state, key.0, theirs, own)
      }
    }
  }

  found: List<Disagreement> = by_log.filter_map(((sender, span), it) => {
    if not links.has_many_strays(it.matched, it.strays) { return none }
    Disagreement { sender, senders_log: span, receivers_log: own.saved_span }
  })

  prove every it in found {
    it.receivers_log == own.saved_span
      and by_log.get((it.sender, it.senders_log)) is some(matches)
      and links.has_many_strays(matches.matched, matches.strays)
  }

  found
}

data Matches { matched: Size = 0, strays: Size = 0 }

spec fn counts(
  by_log: Map<(Callsign, Span), Matches>,
  heard: [Reception],
  error: Int,
  state: State,
  period: Span,
) -> Bool {
  (every key, _ in by_log {
    any theirs: UsedLog { is_used(state, key.0, theirs) and theirs.saved_span == key.1 }
  })
    and every sender: Callsign {
      every theirs: UsedLog {
        if is_used(state, sender, theirs) and may_reach(theirs.saved_span, period) {
          matches = by_log.get((sender, theirs.saved_span)) else Matches {}
          matches.matched + matches.strays == count_covered(heard, error, sender, theirs)
            and matches.strays == count_unmatched(state, heard, error, sender, theirs)
        }
      }
    }
}

fn CrossCheck.matches_by_log(self, own: UsedLog) -> Map<(Callsign, Span), Matches> {
  claim if @clocks.state.is_valid() {
    counts(result, own.heard, own.clock_error, @clocks.state, @clocks.period)
  }

  var by_log = Map<(Callsign, Span), Matches>()
  for done, it in own.heard {
    invariant if @clocks.state.is_valid() {
      counts(by_log, own.heard[..done], own.clock_error, @clocks.state, @clocks.period)
    }

    (span, has_match) = @check(it, own.clock_error) else continue
    edit matches = by_log.get_or_insert((it.sender, span), Matches {})
    if has_match { matches.matched += 1 } else { matches.strays += 1 }
  }

  by_log
}
