// The proofs that the reports keep the main rules in NOTES.md, by the whole saved logs and for any
// period. They tie what links.stet and survey.stet claim of an excerpt to the logs that it's from.
import ./callsigns { Callsign }
import ./clocks { is_used }
import ./disagreements { disagree }
import ./excerpts { is_excerpt, is_in_excerpt }
import ./links
import ./logbooks { covers }
import ./outsiders { ends_during }
import ./reach { may_reach }
import ./state { State }
import ./stations { Frame, hears_from, may_list, may_overlap, sends, Station, surely_overlaps }
import ./survey
import ./timing { ClockError, Span, Time }
import ./used_logs { UsedLog }

// ## What the saved logs say
// These read each log whole, as it's set or else as its station sent it.

spec fn has_sent(state: State, frame: Frame) -> Bool {
  any log: UsedLog { is_used(state, frame.sender, log) and sends(log, frame) }
}

spec fn was_on(state: State, station: Callsign, frame: Frame, period: Span) -> Bool {
  any log: UsedLog {
    is_used(state, station, log)
      and covers(log, period, frame.span.start, frame.span.end, frame.clock_error)
  }
}

spec fn may_have_sent_during(state: State, station: Callsign, frame: Frame) -> Bool {
  any log: UsedLog { is_used(state, station, log) and may_overlap(log, frame) }
}

spec fn surely_sent_during(state: State, station: Callsign, frame: Frame) -> Bool {
  any log: UsedLog { is_used(state, station, log) and surely_overlaps(log, frame) }
}

spec fn may_have_heard(state: State, station: Callsign, frame: Frame) -> Bool {
  any log: UsedLog { is_used(state, station, log) and may_list(log, frame) }
}

spec fn has_logged(state: State, station: Callsign, sender: Callsign, period: Span) -> Bool {
  any log: UsedLog {
    is_used(state, station, log) and hears_from(log, sender, period)
  }
}

// Whether the receiver's log of the frame disagrees with `log`, which is one of `sender`'s.
spec fn is_set_aside(
  state: State,
  sender: Callsign,
  log: UsedLog,
  receiver: Callsign,
  frame: Frame,
) -> Bool {
  any own: UsedLog {
    is_used(state, receiver, own)
      and own.saved_span.encloses(frame.span)
      and disagree(state, sender, log, own)
  }
}

// Whether it surely sent during the frame, by a log that isn't set aside at the receiver.
spec fn is_shown_sending(
  state: State,
  station: Callsign,
  receiver: Callsign,
  frame: Frame,
) -> Bool {
  any log: UsedLog {
    is_used(state, station, log)
      and surely_overlaps(log, frame)
      and not is_set_aside(state, station, log, receiver, frame)
  }
}

spec fn was_logging(state: State, station: Callsign, at: Int, their_error: Int) -> Bool {
  any log: UsedLog {
    is_used(state, station, log) and covers(log, timing.all_time, at, at, their_error)
  }
}

// Whether any member heard it end a frame during this one, at a time that its own logs don't cover.
spec fn was_heard_during(state: State, station: Callsign, frame: Frame) -> Bool {
  any member: Callsign {
    any log: UsedLog {
      is_used(state, member, log) and any it in log.heard {
        it.sender == station
          and ends_during(it.at, log.clock_error, frame)
          and not was_logging(state, station, it.at, log.clock_error)
      }
    }
  }
}

// ## The rules

// Rule 1: a station is graded as hearing another just if its own logs list that one in the period.
pub proof fn hearing_is_as_logged(
  state: State,
  period: Span,
  stations: [Station],
  sender: Callsign,
  receiver: Callsign,
) {
  require is_excerpt(stations, state, period)
  claim survey.has_logged(stations, sender, receiver) == has_logged(state, receiver, sender, period)

  prove every it in stations {
    it.has_logged(sender) == has_logged(state, it.callsign, sender, period)
  } by {
    same_senders(state, period, it, sender)
  }
}

// Rule 2: a frame counts only if the receiver was on and wasn't sending, and it's a miss only if
// none of the receiver's logs could list it.
pub proof fn chances_are_as_logged(
  state: State,
  period: Span,
  stations: [Station],
  receiver: Station,
  frame: Frame,
) {
  require is_excerpt(stations, state, period), any it in stations { identical(it, receiver) }
  claim receiver.was_on_during(frame) == was_on(state, receiver.callsign, frame, period)
  claim if receiver.had_a_chance(frame) {
    was_on(state, receiver.callsign, frame, period)
      and not may_have_sent_during(state, receiver.callsign, frame)
      and receiver.may_have_heard(frame) == may_have_heard(state, receiver.callsign, frame)
  }

  if receiver.had_a_chance(frame) { same_entries(state, period, receiver, frame) }
}

// A frame doesn't count if it crosses an edge of its log as that was sent, so one that two logs
// list never counts twice. Nor does it count if its log disagrees with the receiver's log of it.
pub proof fn counted_frames_are_agreed(
  state: State,
  period: Span,
  stations: [Station],
  receiver: Station,
  frame: Frame,
  log: UsedLog,
) {
  require is_excerpt(stations, state, period), any it in stations { identical(it, receiver) }
  require is_used(state, frame.sender, log), sends(log, frame)

  spec is_inside_as_sent = log.saved_span.start <= frame.span.start + log.fast
    and frame.span.end + log.fast <= log.saved_span.end
  claim if receiver.had_a_chance(frame) {
    is_inside_as_sent and not is_set_aside(state, frame.sender, log, receiver.callsign, frame)
  }

  // No other frame is left out for those reasons.
  claim if receiver.outcome(frame) is :across_edge { not is_inside_as_sent }
  claim if receiver.outcome(frame) is :disagreed {
    is_set_aside(state, frame.sender, log, receiver.callsign, frame)
  }
}

// A frame is clear only if no station that the receiver has ever heard could have been sending.
// It's held against one only on the strength of a log that doesn't disagree with the receiver's.
pub proof fn rivals_are_as_logged(
  state: State,
  period: Span,
  stations: [Station],
  receiver: Station,
  frame: Frame,
  other: Callsign,
) {
  require is_excerpt(stations, state, period), any it in stations { identical(it, receiver) }
  require receiver.had_a_chance(frame)

  spec is_rival = other != frame.sender and state.has_ever_logged(receiver.callsign, other)
  claim if links.is_clear(frame, receiver, stations) {
    not (is_rival and may_have_sent_during(state, other, frame))
  }

  claim links.is_together(frame, receiver, stations, other)
    == (is_rival and is_shown_sending(state, other, receiver.callsign, frame))

  prove every it in stations {
    it.may_have_sent_during(frame) == may_have_sent_during(state, it.callsign, frame)
      and links.is_shown_sending(it, frame, receiver)
        == is_shown_sending(state, it.callsign, receiver.callsign, frame)
  } by {
    same_entries(state, period, it, frame)
    same_sure_overlaps(state, period, it, receiver, frame)
  }
}

// Rule 8: a frame is overlapped just if a rival's own log or anyone's reception shows it, and then
// it's never clear.
pub proof fn overlapped_frames_are_as_logged(
  state: State,
  period: Span,
  stations: [Station],
  receiver: Station,
  frame: Frame,
) {
  require is_excerpt(stations, state, period), any it in stations { identical(it, receiver) }
  require receiver.had_a_chance(frame)

  spec is_shown = any other: Callsign {
    other != frame.sender
      and state.has_ever_logged(receiver.callsign, other)
      and (is_shown_sending(state, other, receiver.callsign, frame)
        or was_heard_during(state, other, frame))
  }

  claim links.is_overlapped(frame, receiver, stations) == is_shown
  claim if is_shown { not links.is_clear(frame, receiver, stations) }

  prove every other: Callsign {
    outsiders.is_heard_during(stations, other, frame) == was_heard_during(state, other, frame)
  } by {
    same_sightings(state, period, stations, other, frame)
  }

  prove every other: Callsign {
    links.is_together(frame, receiver, stations, other)
        == (other != frame.sender
          and state.has_ever_logged(receiver.callsign, other)
          and is_shown_sending(state, other, receiver.callsign, frame))
      and if links.is_together(frame, receiver, stations, other) {
        not links.is_clear(frame, receiver, stations)
      }
  } by {
    rivals_are_as_logged(state, period, stations, receiver, frame, other)
  }
}

// The frames that are counted were really sent, and they include all that are in the period.
pub proof fn frames_are_as_logged(state: State, period: Span, stations: [Station], frame: Frame) {
  require is_excerpt(stations, state, period)
  claim if any it in stations { it.has_sent(frame) } { has_sent(state, frame) }
  claim if has_sent(state, frame) and is_inside(frame, period) {
    any it in stations { it.has_sent(frame) }
  }
}

// Rule 3: two stations that the survey has sending together did so by their saved logs.
pub proof fn overlaps_are_as_logged(
  state: State,
  period: Span,
  stations: [Station],
  one: Callsign,
  other: Callsign,
) {
  require is_excerpt(stations, state, period), survey.sent_together(stations, one, other)
  claim any frame: Frame {
    frame.sender == one and has_sent(state, frame) and surely_sent_during(state, other, frame)
  }
}

// ## The steps of those proofs

spec fn is_inside(frame: Frame, period: Span) -> Bool {
  period.start <= frame.span.start and frame.span.end <= period.end
}

proof fn same_senders(state: State, period: Span, station: Station, sender: Callsign) {
  require state.is_valid(), is_in_excerpt(station, state, period)
  claim station.has_logged(sender) == has_logged(state, station.callsign, sender, period)
}

proof fn same_entries(state: State, period: Span, station: Station, frame: Frame) {
  require state.is_valid(), is_in_excerpt(station, state, period), is_inside(frame, period)
  claim station.may_have_sent_during(frame) == may_have_sent_during(state, station.callsign, frame)
  claim station.surely_sent_during(frame) == surely_sent_during(state, station.callsign, frame)
  claim station.may_have_heard(frame) == may_have_heard(state, station.callsign, frame)
}

// A frame's first moment is enough to look up the receiver's log of it.
proof fn same_disagreement(
  state: State,
  period: Span,
  receiver: Station,
  frame: Frame,
  sender: Callsign,
  log: UsedLog,
) {
  require state.is_valid(), is_in_excerpt(receiver, state, period), receiver.was_on_during(frame)
  require is_used(state, sender, log), may_reach(log.saved_span, period)

  spec name = (sender, log.saved_span.start)
  claim receiver.disagrees_with(name, frame.span.start)
    == is_set_aside(state, sender, log, receiver.callsign, frame)
}

proof fn same_sure_overlaps(
  state: State,
  period: Span,
  station: Station,
  receiver: Station,
  frame: Frame,
) {
  require state.is_valid(),
    is_in_excerpt(station, state, period),
    is_in_excerpt(receiver, state, period)
  require receiver.was_on_during(frame)
  claim links.is_shown_sending(station, frame, receiver)
    == is_shown_sending(state, station.callsign, receiver.callsign, frame)

  prove is_inside(frame, period)
  prove every log: UsedLog {
    if is_used(state, station.callsign, log) and surely_overlaps(log, frame) {
      may_reach(log.saved_span, period)
        and receiver.disagrees_with((station.callsign, log.saved_span.start), frame.span.start)
          == is_set_aside(state, station.callsign, log, receiver.callsign, frame)
    }
  } by {
    same_disagreement(state, period, receiver, frame, station.callsign, log)
  }

  prove every cut in station.logbook.logs {
    every log: UsedLog {
      if cut.is_cut_from(log, reach.for_counting(period), :everything) {
        surely_overlaps(cut, frame) == surely_overlaps(log, frame)
          and cut.saved_span.start == log.saved_span.start
      }
    }
  }
}

proof fn same_logging(
  state: State,
  period: Span,
  stations: [Station],
  station: Callsign,
  at: Time,
  error: ClockError,
) {
  require is_excerpt(stations, state, period), period.has(at)
  claim outsiders.is_logging(stations, station, at, error) == was_logging(state, station, at, error)
}

proof fn same_sightings(
  state: State,
  period: Span,
  stations: [Station],
  other: Callsign,
  frame: Frame,
) {
  require is_excerpt(stations, state, period), is_inside(frame, period)
  claim outsiders.is_heard_during(stations, other, frame) == was_heard_during(state, other, frame)

  prove every at: Time {
    every error: ClockError {
      if period.has(at) {
        outsiders.is_logging(stations, other, at, error) == was_logging(state, other, at, error)
      }
    }
  } by {
    same_logging(state, period, stations, other, at, error)
  }

  prove every member: Callsign {
    every log: UsedLog {
      every it in log.heard {
        if is_used(state, member, log)
            and period.has(it.at)
            and not was_logging(state, it.sender, it.at, log.clock_error)
            and it.sender == other {
          outsiders.Sighting { sender: other, at: it.at, clock_error: log.clock_error }.is_in(
            stations
          )
        }
      }
    }
  }
}
