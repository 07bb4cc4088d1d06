import ./clubs { Member, member, state_of }
import ./sample_logs { Burst, bursts, call, hearing, log, seconds, steady }

// The range of Ann's first log.
fn anns_range(club: [Member]) -> (Int, Int)? {
  span = club[0].logs[0].span
  ranges = find_ranges(state_of(club), [(call("K1ANN"), span)])
  ranges.get((call("K1ANN"), span.start)).map(it => (it.low, it.high))
}

fn at_relay(anns_logs: [StationLog], heard: [Reception]) -> (Int, Int)? {
  anns_range([member("K1ANN", anns_logs), member("W1RLY", [log(heard: heard)])])
}

const one = bursts("K1ANN", 1, from: 104)
const unknown = (-5000, 5000)

test "a fix serves a steady sender or a steady receiver, and no other log" {
  expect at_relay([steady(one)], hearing(one, late_by: -3000)) == (2950, 3050)
  expect at_relay([log(one)], hearing(one)) is none

  relayed = bursts("W1RLY", 1, from: 101)
  listener = member("K1ANN", [steady(heard: hearing(relayed, late_by: 3000))])
  expect anns_range([listener, member("W1RLY", [log(relayed)])]) == (2950, 3050)
}

test "a frame has to end within both clock errors, and a range stays within the log's own" {
  (late_by, expected) =
    each((5020, (-5000, -4970)), (-5020, (4970, 5000)), (5021, unknown), (-5021, unknown))
  expect at_relay([steady(one)], hearing(one, late_by)) == expected
}

test "a range is what every fix allows" {
  two = bursts("K1ANN", 2, from: 104)
  (late_by, expected) = each((40, (-50, 10)), (100, (-50, -50)), (101, (-50, -51)))
  expect at_relay([steady(two)], hearing(two[..1]) + hearing(two[1..], late_by)) == expected
}

test "the sender's log has to surely cover the reception" {
  (start, end, expected) =
    each((99_980, 110_021, (-50, 50)), (99_981, 110_021, unknown), (99_980, 110_020, unknown))
  expect at_relay([steady(one, span: Span { start, end })], hearing(one)) == expected
}

test "there's no fix if a second transmission in that log could be it" {
  (end, expected) =
    each((99_979, (-50, 50)), (99_980, unknown), (110_020, unknown), (110_021, (-50, 50)))
  retry = Burst { ..one[0], span: Span { start: end - 1000, end } }
  expect at_relay([steady(one + [retry])], hearing(one)) == expected
}

test "a copy in the sender's next log doesn't spoil a fix" {
  retry = Burst { ..one[0], span: seconds(111, 112) }
  next = log([retry], span: seconds(111, 200), clock_error: 60_000, wander: 30)
  expect at_relay([steady(one, span: seconds(0, 111)), next], hearing(one)) == (-50, 50)
}
