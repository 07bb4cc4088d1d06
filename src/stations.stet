// Matches one station's logs against the frames that others sent.
//
// Two logs' times may disagree by the sum of their clock errors, which is called the slack here.
import ./callsigns { Callsign }
import ./logbooks { all_in_order, covers, is_in_order, Logbook, may_be_of }
import ./logs { FrameId, LogName, Reception }
import ./timelines { Stretch, Timeline }
import ./timing { ClockError, Span, Time }
import ./used_logs { UsedLog }
import ./windows { around, widest, Window, Windows }

// A transmission, with what's needed to look for it in other stations' logs.
pub data Frame {
  sender: Callsign,
  log_start: Time,  // This says which of the sender's logs lists it.
  id: FrameId,
  span: Span,
  clock_error: ClockError,
  // Whether it crosses its log's start or end. Another log may then list it too.
  is_across_edge: Bool = false,
  // How near its end may be to that of an identical frame, allowing for both logs' clock errors.
  repeat_gap: Int? = none,
}

// The frame as it would be with no identical one near it.
pub spec fn Frame.alone(self) -> Frame { Frame { ..self, repeat_gap: none } }

// The earliest and latest times at which it may really have ended.
fn Frame.end_range(self) -> (Int, Int) { (@span.end - @clock_error, @span.end + @clock_error) }

// Only what it heard or missed during `period` is counted. Its logs go beyond that, since what was
// sent just outside a period can spoil a frame that's inside it.
pub type Station {
  pub readonly callsign: Callsign,
  pub readonly period: Span,
  pub readonly logbook: Logbook,
  pub readonly senders_heard: Set<Callsign>,  // At any time, and not just in these logs.
  // Under each sender's log, the spans of its own logs that disagree with that one.
  pub readonly disagreements: Windows<LogName>,
  // These say when things may really have happened, so that no search has to go log by log.
  maybe_sending: Windows<()>,
  heard_near_edges: Windows<(Callsign, FrameId)>,
  sending: Timeline,  // From each log's first transmission to its last.
}
  claim every other: Window<()> {
    @maybe_sending.any_meets(other) == any log in @logbook.logs {
      any it in log.sent { widest(it.span, log.clock_error).meets(other) }
    }
  }

  claim every other: Window<(Callsign, FrameId)> {
    @heard_near_edges.any_meets(other) == any log in @logbook.logs {
      any it in log.heard {
        is_near_edge(it, log) and around((it.sender, it.frame), it.at, log.clock_error).meets(other)
      }
    }
  }

  claim every it: Stretch { @sending.has(it) == is_sending_stretch(it, @logbook.logs) }

// Whether it may really have been outside the time that its log covers. Only then can it be of a
// frame that another log covers.
fn is_near_edge(reception: Reception, log: UsedLog) -> Bool {
  not log.covers(reception.at - log.clock_error) or not log.covers(reception.at + log.clock_error)
}

pub fn Station.new(
  callsign: Callsign,
  take logs: List<UsedLog>,
  period: Span,
  take senders_heard: Set<Callsign>,
  take disagreements: List<Window<LogName>> = [],
) -> Station {
  require is_in_order(logs)
  claim result.callsign == callsign and result.period == period and result.logbook.logs == old logs
  claim identical(result.senders_heard, old senders_heard)
  claim every other: Window<LogName> {
    result.disagreements.any_meets(other) == any it in old disagreements { it.meets(other) }
  }

  maybe_sending =
    Windows(logs.flat_map(log => log.sent.map(it => widest(it.span, log.clock_error))))
  heard_near_edges = Windows(logs.flat_map(log => {
    log.heard.filter_map(it => {
      if is_near_edge(it, log) {
        around((it.sender, it.frame), it.at, log.clock_error)
      } else {
        none
      }
    })
  }))

  sending = Timeline(sending_stretches(logs))
  Station {
    callsign,
    period,
    logbook: Logbook(logs),
    senders_heard,
    disagreements: Windows(disagreements),
    maybe_sending,
    heard_near_edges,
    sending,
  }
}

fn sending_stretches(logs: [UsedLog]) -> List<Stretch> {
  claim every it: Stretch { result.has(it) == is_sending_stretch(it, logs) }

  var found = List<Stretch>()
  for index, log in logs {
    if log.sending_span() is some(span) { found.push(Stretch { span, index }) }
  }

  found
}

spec fn is_sending_stretch(stretch: Stretch, logs: [UsedLog]) -> Bool {
  stretch.index < logs.size and logs[stretch.index].sending_span() == stretch.span
}

// ## What it sent

pub spec fn sends(log: UsedLog, frame: Frame) -> Bool {
  log.saved_span.start == frame.log_start
    and log.clock_error == frame.clock_error
    and log.is_crossed_by(frame.span) == frame.is_across_edge
    and any it in log.sent { it.span == frame.span and it.frame == frame.id }
}

pub spec fn Station.has_sent(self, frame: Frame) -> Bool {
  frame.sender == @callsign and any log in @logbook.logs { sends(log, frame) }
}

// One frame for each transmission in its logs, with nothing said of repeats.
spec fn Station.transmissions(self) -> [Frame] {
  @logbook.logs.flat_map(log => log.sent.map(it => Frame {
    sender: @callsign,
    log_start: log.saved_span.start,
    id: it.frame,
    span: it.span,
    clock_error: log.clock_error,
    is_across_edge: log.is_crossed_by(it.span),
  }))
}

spec fn differ_only_in_gaps(these: [Frame], those: [Frame]) -> Bool {
  these.size == those.size and every i in 0..these.size {
    these[i] == Frame { ..those[i], repeat_gap: these[i].repeat_gap }
  }
}

// Returns them log by log.
pub fn Station.frames(self) -> List<Frame> {
  claim differ_only_in_gaps(result, @transmissions())
  claim every frame in result { @has_sent(frame) }

  var frames = @logbook.logs.flat_map(log => log.sent.map(it => Frame {
    sender: @callsign,
    log_start: log.saved_span.start,
    id: it.frame,
    span: it.span,
    clock_error: log.clock_error,
    is_across_edge: log.is_crossed_by(it.span),
  }))

  set_repeat_gaps(edit frames)
  frames
}

// A frame's nearest copy needn't be the next one, since a later one may be in a log with a worse
// clock.
fn set_repeat_gaps(edit frames: List<Frame>) {
  claim differ_only_in_gaps(frames, old frames)

  // Setting can move one log's frames past another's.
  var by_end = List.filled_by(frames.size, i => i)
  by_end.sort_by_int(i => frames[i].span.end)

  var latest_ends = Map<FrameId, Int>()
  for i in by_end {
    edit frame = frames[i]
    (earliest, latest) = frame.end_range()
    before = latest_ends.get(frame.id)
    frame.repeat_gap = before.map(end => earliest - end)
    latest_ends[frame.id] = max(latest, before else latest)
  }

  var earliest_ends = Map<FrameId, Int>()
  for i in reverse by_end {
    edit frame = frames[i]
    (earliest, latest) = frame.end_range()
    after = earliest_ends.get(frame.id)
    if after is some(end) {
      frame.repeat_gap = min(end - latest, frame.repeat_gap else end - latest)
    }

    earliest_ends[frame.id] = min(earliest, after else earliest)
  }
}

// Whether this station's logs agree that it sent what another logged, or none if they don't cover
// that time.
pub fn Station.confirms(self, reception: Reception, their_error: ClockError) -> Bool? {
  claim (result is not none) == any log in @logbook.logs {
    covers(log, @period, reception.at, reception.at, their_error)
  }

  claim if result is some(is_confirmed) {
    is_confirmed == any log in @logbook.logs {
      any it in log.sent {
        may_be_of(reception, it.frame, it.span.end, log.clock_error + their_error)
      }
    }
  }

  log = try @logbook.log_around(@period, reception.at, reception.at, their_error)
  @logbook.has_match_for(reception, their_error, log)
}

// `possible` means that it depends on how far off the clocks were. `certain` has the start of each
// log that shows it.
pub type Overlap = apart | possible | certain(List<Time>)

// Whether two spans share an instant once each has been moved by its clock's offset.
spec fn meet(a: Span, a_offset: Int, b: Span, b_offset: Int) -> Bool {
  max(a.start + a_offset, b.start + b_offset) < min(a.end + a_offset, b.end + b_offset)
}

spec fn may_meet(a: Span, b: Span, slack: Int) -> Bool {
  a.start - slack < b.end and b.start - slack < a.end
}

spec fn must_meet(a: Span, b: Span, slack: Int) -> Bool {
  a.start + slack < b.end and b.start + slack < a.end
}

// What those two mean for the true times, whatever the clocks' offsets were.
pub proof fn slack_covers_any_offsets(
  a: Span,
  a_error: ClockError,
  a_offset: Int,
  b: Span,
  b_error: ClockError,
  b_offset: Int,
) {
  require -a_error <= a_offset <= a_error, -b_error <= b_offset <= b_error
  claim if must_meet(a, b, a_error + b_error) { meet(a, a_offset, b, b_offset) }
  claim if meet(a, a_offset, b, b_offset) { may_meet(a, b, a_error + b_error) }
}

pub spec fn may_overlap(log: UsedLog, frame: Frame) -> Bool {
  any it in log.sent {
    may_meet(it.span, frame.span, log.clock_error + frame.clock_error)
  }
}

pub spec fn surely_overlaps(log: UsedLog, frame: Frame) -> Bool {
  any it in log.sent {
    must_meet(it.span, frame.span, log.clock_error + frame.clock_error)
  }
}

pub spec fn Station.may_have_sent_during(self, frame: Frame) -> Bool {
  any log in @logbook.logs { may_overlap(log, frame) }
}

pub spec fn Station.surely_sent_during(self, frame: Frame) -> Bool {
  any log in @logbook.logs { surely_overlaps(log, frame) }
}

pub spec fn Station.surely_overlaps_in(self, frame: Frame, log_start: Int) -> Bool {
  any log in @logbook.logs {
    surely_overlaps(log, frame) and log.saved_span.start == log_start
  }
}

// Whether this station was transmitting during another's frame.
pub fn Station.overlap(self, frame: Frame) -> Overlap {
  claim (result is :certain(_)) == @surely_sent_during(frame)
  claim (result is :apart) == not @may_have_sent_during(frame)
  claim if result is :certain(starts) {
    every start: Time { starts.has(start) == @surely_overlaps_in(frame, start) }
  }

  if not @maybe_sending.meet(widest(frame.span, frame.clock_error)) { return :apart }

  near = @sending.overlapping(frame.span)
  prove every index in 0..@logbook.logs.size {
    if surely_overlaps(@logbook.logs[index], frame) {
      @logbook.logs[index].sending_span() is some(span) and near.has(Stretch { span, index })
    }
  }

  starts: List<Time> = near.filter_map(it => {
    log = @logbook.logs[it.index]
    if shows_overlap(log, frame) { log.saved_span.start } else { none }
  })

  if starts.is_empty() { :possible } else { :certain(starts) }
}

fn shows_overlap(log: UsedLog, frame: Frame) -> Bool {
  claim result == surely_overlaps(log, frame)

  slack = frame.clock_error + log.clock_error
  at = log.sent.partition_point(it => it.span.end <= frame.span.start + slack)
  log.sent.get(at) is some(it) and it.span.start + slack < frame.span.end
}

// ## What it heard

// Whether the log has a reception from `sender` during `period`.
pub spec fn hears_from(log: UsedLog, sender: Callsign, period: Span) -> Bool {
  any it in log.heard { it.sender == sender and period.start <= it.at < period.end }
}

pub spec fn Station.has_logged(self, sender: Callsign) -> Bool {
  any log in @logbook.logs { hears_from(log, sender, @period) }
}

// Whether the log that it was keeping at that time disagrees with that one of a sender's.
pub fn Station.disagrees_with(self, theirs: LogName, at: Time) -> Bool {
  @disagreements.meet(around(theirs, at, 0))
}

pub type Outcome =
  | heard
  | missed
  | off           // No log shows that the receiver was on for the whole frame, in the period.
  | transmitting  // It was, or may have been.
  | across_edge   // It crosses the start or the end of the log that it was sent in.
  | disagreed     // The log that covers it disagrees with the one that it was sent in.
  | misplaced     // The log that covers it doesn't list it, but a neighboring log may.
  | repeated      // It would count, but a reception could be of an identical frame near it.

pub spec fn Station.was_on_during(self, frame: Frame) -> Bool {
  any log in @logbook.logs {
    covers(log, @period, frame.span.start, frame.span.end, frame.clock_error)
  }
}

// Whether the log has a reception that could be of this frame.
pub spec fn may_list(log: UsedLog, frame: Frame) -> Bool {
  any it in log.heard {
    it.sender == frame.sender
      and may_be_of(it, frame.id, frame.span.end, log.clock_error + frame.clock_error)
  }
}

pub spec fn Station.may_have_heard(self, frame: Frame) -> Bool {
  any log in @logbook.logs { may_list(log, frame) }
}

// Whether it was surely listening, and its logs leave no doubt about whether it heard the frame.
pub spec fn Station.had_a_chance(self, frame: Frame) -> Bool {
  not @may_have_sent_during(frame)
    and not frame.is_across_edge
    and not @disagrees_with((frame.sender, frame.log_start), frame.span.start)
    and any log in @logbook.logs {
      covers(log, @period, frame.span.start, frame.span.end, frame.clock_error)
        and not (frame.repeat_gap is some(gap) and gap <= 2 * log.clock_error)
        and (may_list(log, frame) or not @may_have_heard(frame))
    }
}

// What became of another station's frame at this one.
pub fn Station.outcome(self, frame: Frame) -> Outcome {
  claim (result is :off) == not @was_on_during(frame)
  claim (result is :transmitting) == (@was_on_during(frame) and @may_have_sent_during(frame))
  claim (result is :heard | :missed) == @had_a_chance(frame)
  claim (result is :heard | :missed | :repeated) == @had_a_chance(frame.alone())
  claim if result is :heard { @may_have_heard(frame) }
  claim if result is :missed { not @may_have_heard(frame) }

  proof all_in_order(@logbook.logs)
  log = @logbook.log_around(@period, frame.span.start, frame.span.end, frame.clock_error)
    else return :off
  if @maybe_sending.meet(widest(frame.span, frame.clock_error)) { return :transmitting }
  if frame.is_across_edge { return :across_edge }
  if @disagrees_with((frame.sender, frame.log_start), frame.span.start) { return :disagreed }

  is_listed = lists(log, frame)
  end = around((frame.sender, frame.id), frame.span.end, frame.clock_error)
  if not is_listed and @heard_near_edges.meet(end) { return :misplaced }
  if frame.repeat_gap is some(gap) and gap <= 2 * log.clock_error { return :repeated }
  if is_listed { :heard } else { :missed }
}

fn lists(log: UsedLog, frame: Frame) -> Bool {
  claim result == may_list(log, frame)

  slack = frame.clock_error + log.clock_error
  log.has_heard(frame.sender, frame.id, frame.span.end - slack, frame.span.end + slack)
}
