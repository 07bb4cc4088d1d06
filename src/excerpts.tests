import ./links { Link, Tally }
import ./logs { Reception, StationLog, Transmission }
import ./sample_logs { call }
import ./survey { Survey }
import ./timing { ClockError, Time }

const today = Moment.from_seconds(1_800_000_000)
const period = Span { start: 1_000_000, end: 2_000_000 }

// Every frame here has the same checksum.
fn State.add(
  edit self,
  station: Str,
  span: Span,
  error: ClockError,
  sent: [Time] = [],
  heard: [(Str, Time)] = [],
) {
  log = StationLog(
    span,
    error,
    sent.map(end => Transmission { span: Span { start: end - 1, end }, frame: 1 }),
    heard.map(((sender, at)) => Reception { sender: call(sender), frame: 1, at }),
  )
  expect @apply(call(station), :add(log), today) == :saved
}

fn State.a_at_b(self) -> Link {
  Survey(Excerpt(self, period).stations()).link(call("A"), call("B")) else panic("both have logs")
}

const earlier = Span { start: 0, end: period.start }
const later = Span { start: period.end, end: 3_000_000 }

test "a transmission just outside a period keeps a frame from being a loss in the clear" {
  (frame_end, outside, near, far) =
    each((1_000_001, earlier, 940_001, 940_000), (1_999_999, later, 2_059_999, 2_060_000))
  (other, is_near) = (each("B", "RIVAL"), each(true, false))
  var state = State()
  state.add("A", period, 0, sent: [frame_end])
  state.add("B", period, 0, heard: [("RIVAL", 1_500_000)])
  state.add(other, outside, 60_000, sent: [if is_near { near } else { far }])
  expect state.a_at_b().clear.missed == if is_near { 0 } else { 1 }
}

test "an identical frame just outside a period leaves a reception in doubt" {
  var state = State()
  state.add("A", Span { start: 0, end: later.end }, 60_000, sent: [880_001, 1_120_001])
  state.add("B", period, 60_000, heard: [("A", 1_000_001)])
  expect state.a_at_b().clear == Tally {}
}

test "what's just outside a period isn't counted in it" {
  var state = State()
  whole = Span { start: 0, end: later.end }

  // With these, the one stray at 999_999 isn't enough for the logs to disagree.
  agreed: List<Time> = List.filled_by(20, i => 1000 * (i + 1))
  state.add("A", whole, 10, sent: agreed + [999_000, 1_000_020, 1_500_000, 1_999_980, 2_001_000])
  heard: List<Time> = agreed + [999_999, 1_500_000, 2_000_000]
  state.add("B", whole, 10, heard: heard.map(at => ("A", at)))
  link = state.a_at_b()
  expect link.receptions == 1 and link.clear == Tally { chances: 1 }
}

// B's frame runs for ten minutes, and only a millisecond of it is inside the log that lists it.
test "a receiver misses nothing during a frame that's listed by a log far from the period" {
  (listing, own, from_a) = each(
    (Span { start: 0, end: 400_100 }, Span { start: 400_099, end: 1_000_099 }, 1_000_099),
    (
      Span { start: 2_599_900, end: 3_000_000 },
      Span { start: 1_999_901, end: 2_599_901 },
      1_999_902,
    ),
  )
  var state = State()
  state.add("A", period, 0, sent: [from_a])
  state.add("B", period, 0)
  expect state.a_at_b().clear.missed == 1

  log = StationLog(listing, 0, [Transmission { span: own, frame: 2 }], [])
  expect state.apply(call("B"), :add(log), today) == :saved
  expect state.a_at_b().clear == Tally {}
}
