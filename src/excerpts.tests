import ./clubs { Member, member, survey_of }
import ./links { Link, Tally }
import ./sample_logs { Burst, call, hearing, log, ms, ticks }
import ./timing { Time }

const period = Span { start: 1_000_000, end: 2_000_000 }

fn a_at_b(club: [Member]) -> Link {
  survey_of(club, period).link(call("A"), call("B")) else panic("both have logs")
}

const earlier = Span { start: 0, end: period.start }
const later = Span { start: period.end, end: 3_000_000 }

test "a transmission just outside a period keeps a frame from being a loss in the clear" {
  (frame_end, outside, near, far) =
    each((1_000_001, earlier, 940_001, 940_000), (1_999_999, later, 2_059_999, 2_060_000))
  (other, is_near) = (each("B", "RIVAL"), each(true, false))
  club = [
    member("A", [log(ticks("A", [frame_end]), [], period, 0)]),
    member("B", [log([], hearing(ticks("RIVAL", [1_500_000])), period, 0)]),
    member(other, [log(ticks(other, [if is_near { near } else { far }]), [], outside, 60_000)]),
  ]
  expect a_at_b(club).clear.missed == if is_near { 0 } else { 1 }
}

test "an identical frame just outside a period leaves a reception in doubt" {
  club = [
    member("A", [log(ticks("A", [880_001, 1_120_001]), [], ms(0, later.end), 60_000)]),
    member("B", [log([], hearing(ticks("A", [1_000_001])), period, 60_000)]),
  ]
  expect a_at_b(club).clear == Tally {}
}

test "what's just outside a period isn't counted in it" {
  whole = ms(0, later.end)

  // With these, the one stray at 999_999 isn't enough for the logs to disagree.
  agreed: List<Time> = List.filled_by(20, i => 1000 * (i + 1))
  sent = ticks("A", agreed + [999_000, 1_000_020, 1_500_000, 1_999_980, 2_001_000])
  heard = hearing(ticks("A", agreed + [999_999, 1_500_000, 2_000_000]))
  link = a_at_b([member("A", [log(sent, [], whole, 10)]), member("B", [log([], heard, whole, 10)])])
  expect link.receptions == 1 and link.clear == Tally { chances: 1 }
}

// B's frame runs for ten minutes, and only a millisecond of it is inside the log that lists it.
test "a receiver misses nothing during a frame that's listed by a log far from the period" {
  (listing, own, from_a) = each(
    (ms(0, 400_100), ms(400_099, 1_000_099), 1_000_099),
    (ms(2_599_900, 3_000_000), ms(1_999_901, 2_599_901), 1_999_902),
  )
  var club = [
    member("A", [log(ticks("A", [from_a]), [], period, 0)]),
    member("B", [log([], [], period, 0)]),
  ]
  expect a_at_b(club).clear.missed == 1

  club[1].logs.push(log([Burst { sender: call("B"), span: own, frame: 2 }], [], listing, 0))
  expect a_at_b(club).clear == Tally {}
}
