// One station's record of a span of time.
import server/store
import ./callsigns { Callsign }
import ./rejection { Rejection }
import ./timing { ClockError, Span, Time }

// A checksum of a frame's bytes. A frame that's sent again has the same one.
pub type FrameId = u32

// A station, and the start of one of its logs as that was sent.
pub type LogName = (Callsign, Time)

pub data Transmission { span: Span, frame: FrameId }

// `sender` is the station whose transmitter was heard. For a relayed frame, that's the relay.
pub data Reception { sender: Callsign, frame: FrameId, at: Time }

pub Reception is Ordered

// The station's receiver was on for all of `span`, and the log lists all that it sent and heard. A
// frame that was on the air at the start or the end is listed whole.
pub type StationLog {
  pub readonly span: Span,
  pub readonly clock_error: ClockError,
  pub readonly sent: List<Transmission>,
  pub readonly heard: List<Reception>,
  // Only a steady log has this. Its times are all fast by one unknown amount, give or take this
  // much.
  pub readonly wander: ClockError? = none,
} where sent.all(it => it.belongs_in(span)) and is_one_at_a_time(sent) and heard.is_sorted()

pub StationLog is store.Row

// Some part of it is inside the span. No frame is long enough to reach further out than this.
fn Transmission.belongs_in(self, span: Span) -> Bool {
  @span.overlaps(span) and span.widened(timing.max_airtime).encloses(@span)
}

pub fn is_one_at_a_time(sent: [Transmission]) -> Bool {
  every i in 1..sent.size { sent[i - 1].span.end <= sent[i].span.start }
}

pub proof fn ends_are_in_order(sent: [Transmission]) {
  require is_one_at_a_time(sent)
  claim every j in 0..sent.size {
    every i in 0..j { sent[i].span.end < sent[j].span.end }
  }

  if sent.size > 1 { ends_are_in_order(sent[..sent.size - 1]) }
}

spec fn are_apart(sent: [Transmission]) -> Bool {
  every it in sent {
    sent.count(other => other.span.start < it.span.end and it.span.start < other.span.end) == 1
  }
}

spec fn is_on_air_during(sent: Transmission, span: Span) -> Bool {
  inside = min(sent.span.end, span.end) - max(sent.span.start, span.start)
  inside > 0 and sent.span.end - sent.span.start - inside <= timing.max_airtime
}

// The entries may be in any order.
pub fn StationLog.new(
  span: Span,
  clock_error: ClockError,
  take sent: List<Transmission>,
  take heard: List<Reception>,
  wander: ClockError? = none,
) -> StationLog {
  claim if succeeds {
    result.span == span
      and result.clock_error == clock_error
      and result.wander == wander
      and is_permutation(result.sent, old sent)
      and is_permutation(result.heard, old heard)
      and result.has_heard_only_in_span()
  }

  // An honest log is never refused, so it can list all that its station sent while it was kept.
  claim if (every it in old sent { is_on_air_during(it, span) })
      and (every it in old heard { span.start <= it.at < span.end })
      and are_apart(old sent) {
    succeeds
  }

  if not sent.all(it => it.belongs_in(span)) { fail Rejection.outside }
  if not heard.all(it => span.has(it.at)) { fail Rejection.outside }

  sent.sort_by_int(it => it.span.start)
  if not is_one_at_a_time(sent) { fail Rejection.doubled }
  heard.sort()
  StationLog { span, clock_error, sent, heard, wander }
}

// `new` makes sure of this. It isn't in the type, since that would take a new version of the
// layout.
pub fn StationLog.has_heard_only_in_span(self) -> Bool {
  @heard.all(it => @span.start <= it.at < @span.end)
}

pub fn StationLog.entry_count(self) -> Size { @sent.size + @heard.size }

// Whether `entries` lists each of `wanted` at least as often as that does.
spec fn has_all<T: Exact>(entries: [T], wanted: [T]) -> Bool {
  every it in wanted { wanted.count_of(it) <= entries.count_of(it) }
}

pub spec fn StationLog.keeps_entries_of(self, other: StationLog) -> Bool {
  has_all(@sent, other.sent) and has_all(@heard, other.heard)
}

pub spec fn StationLog.is_longer_copy_of(self, shorter: StationLog) -> Bool {
  (@span.start, @clock_error, @wander) == (shorter.span.start, shorter.clock_error, shorter.wander)
    and shorter.span.end < @span.end
    and @keeps_entries_of(shorter)
}

// A longer copy may add entries anywhere, but it can't drop or alter one, since that would lose
// part of a confirmed log.
pub fn StationLog.extends(self, shorter: StationLog) -> Bool {
  claim result == @is_longer_copy_of(shorter) by {
    // Every log keeps its entries sorted, so one pass finds them all.
    ends_are_in_order(@sent)
    ends_are_in_order(shorter.sent)            // Transmissions are in order of their ends.
    prove agree_on_order(@sent, shorter.sent)  // So both logs have them the same way round.
    prove agree_on_order(@heard, shorter.heard)
  }

  @span.start == shorter.span.start
    and @span.end > shorter.span.end
    and @clock_error == shorter.clock_error
    and @wander == shorter.wander
    and has_in_order(@sent, shorter.sent)
    and has_in_order(@heard, shorter.heard)
}

// No two entries come one way round in `a`, and the other way round in `b`.
spec fn agree_on_order<T: Exact>(a: [T], b: [T]) -> Bool {
  every j in 0..a.size {
    every i in 0..j {
      every l in 0..b.size {
        every k in 0..l {
          if a[i] == b[l] and a[j] == b[k] { a[i] == a[j] }
        }
      }
    }
  }
}

// Whether `entries` has all of `wanted`, in the same order, perhaps with others among them.
fn has_in_order<T: Equal>(entries: [T], wanted: [T]) -> Bool {
  claim if result { has_all(entries, wanted) }
  claim if agree_on_order(entries, wanted) and has_all(entries, wanted) { result }

  var found = 0
  for at, entry in entries {
    invariant found <= wanted.size and has_all(entries[..at], wanted[..found])
    invariant if agree_on_order(entries, wanted) and has_all(entries, wanted) {
      has_all(entries[at..], wanted[found..])
    }

    // An entry that's passed over comes before all that are still wanted, so it isn't one of them.
    prove if agree_on_order(entries, wanted)
        and has_all(entries, wanted)
        and found < wanted.size
        and entry != wanted[found] {
      not wanted[found..].has(entry)
    }

    if found < wanted.size and entry == wanted[found] { found += 1 }
  }

  found == wanted.size
}

pub fn StationLog.add_senders_to(self, edit senders: Set<Callsign>) {
  claim every sender: Callsign {
    senders.has(sender) == ((old senders).has(sender) or any it in @heard { it.sender == sender })
  }

  for it in @heard { senders.add(it.sender) }
}
