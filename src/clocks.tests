import ./clubs { clock_lines, links_to_relay, Member, member, report, state_of, survey_of }
import ./links { Tally }
import ./logs { Reception }
import ./model { Model }
import ./sample_logs { Burst, bursts, call, hearing, log, seconds, steady }
import ./worlds { Conditions, random_world }

const ann_heard = bursts("K1ANN", 20, from: 104)
const bob_heard = bursts("K1BOB", 20, from: 103)
const at_relay = hearing(ann_heard, late_by: -3000) + hearing(bob_heard, late_by: 2000)

// Ann's clock is 3 s fast, and Bob's is 2 s slow. The relay loses the last 6 frames of each.
fn club(
  bobs_last: Int = 999,
  relay: StationLog = log(heard: at_relay),
  wander: ClockError? = 30,
) -> List<Member> {
  from_ann = ann_heard + bursts("K1ANN", 6, from: 1004)
  from_bob = bob_heard + bursts("K1BOB", 6, from: bobs_last)
  [
    member("K1ANN", [log(from_ann, clock_error: 5000, wander: wander)]),
    member("K1BOB", [log(from_bob, clock_error: 5000, wander: wander)]),
    member("W1RLY", [relay]),
  ]
}

test "a collision between two loose clocks is found, if their logs are steady" {
  expect report(:collisions, club())
    == ["K1ANN+K1BOB hidden at=W1RLY links=deaf,deaf lost_clear=0/20,0/20 lost_together=6/6,6/6"]
  expect report(:collisions, club(wander: none)).is_empty()
}

test "frames that only seem to overlap are lost in the clear" {
  expect report(:collisions, club(bobs_last: 1004)).is_empty()
  expect links_to_relay(club(bobs_last: 1004))[0]
    == "K1ANN>W1RLY good reverse=unknown heard=20 lost_clear=6/26 lost_overlapped=0/0"
}

test "a relay that was really transmitting misses nothing" {
  expect links_to_relay(club(relay: log(bursts("W1RLY", 6, from: 1001), at_relay)))[0]
    == "K1ANN>W1RLY good reverse=unknown heard=20 lost_clear=0/20 lost_overlapped=0/0"
}

test "a set log keeps its entries, and covers only what its two spans share" {
  sent = bursts("K1ANN", 1, from: 1002) + bursts("K1ANN", 20, from: 1104)
  var relayed = [997, 1001, 1995, 1997].flat_map(start => bursts("W1RLY", 1, start))
  relayed[0].span = Span { start: 997_500, end: 998_500 }
  members = [
    member("K1ANN", [steady(sent, span: seconds(1000, 2000))]),
    member("W1RLY", [log(relayed, hearing(sent, late_by: -3000))]),
  ]
  expect report(:links, members) == [
    "K1ANN>W1RLY good reverse=unknown heard=21 lost_clear=0/21 lost_overlapped=0/0",
    "W1RLY>K1ANN unknown reverse=good heard=0 lost_clear=2/2 lost_overlapped=0/0",
  ]
}

// Setting moves the first frame wholly into the log's span, and the second across its start.
test "whether a frame crosses its log's edge goes by the times as they were sent" {
  (start, counted) = each((1_999_500, 20), (1_002_500, 21))
  edge = Burst { sender: call("K1ANN"), span: Span { start, end: start + 1000 }, frame: 0 }
  sent = bursts("K1ANN", 20, from: 1104) + [edge]
  members = [
    member("K1ANN", [steady(sent, span: seconds(1000, 2000))]),
    member("W1RLY", [log(heard: hearing(sent, late_by: -3000))]),
  ]
  expect links_to_relay(members)
    == ["K1ANN>W1RLY good reverse=unknown heard=21 lost_clear=0/{counted} lost_overlapped=0/0"]
}

test "a period goes by the moved times, and by fixes that are outside it" {
  expect links_to_relay(club(), seconds(100, 103))[0]
    == "K1ANN>W1RLY unrated reverse=unknown heard=1 lost_clear=0/1 lost_overlapped=0/0"
  expect links_to_relay(club(), seconds(900, 1100))[0]
    == "K1ANN>W1RLY unknown reverse=unknown heard=0 lost_clear=0/0 lost_overlapped=6/6"
}

test "a reception that's moved to before 1970 still counts" {
  relayed = bursts("W1RLY", 1, from: 101)
  heard = hearing(bursts("N0OUT", 1, from: 0)) + hearing(relayed, late_by: 3000)
  members = [member("K1ANN", [steady(heard: heard)]), member("W1RLY", [log(relayed)])]
  expect report(:links, members)[0].starts_with("N0OUT>K1ANN unrated reverse=unknown heard=1 ")
  expect not report(:links, members, seconds(0, 5000))[0].starts_with("N0OUT")
}

// Ann's second log is set 3 s back, which puts its first frame in the span of her first log.
test "a moved frame is set aside with its own log, and not with the one that it lands in" {
  (first, second) = (bursts("K1ANN", 1, from: 500), bursts("K1ANN", 2, from: 1001))
  is_first_wrong = each(true, false)
  wrong: List<Reception> =
    hearing(bursts("K1ANN", 1, from: if is_first_wrong { 600 } else { 1500 }))
  members = [
    member("K1ANN", [
      log(first, span: seconds(0, 1000)),
      steady(second, span: seconds(1000, 2000)),
    ]),
    member("W1RLY", [log(heard: hearing(first) + hearing(second[1..], late_by: -3000) + wrong)]),
  ]
  link = survey_of(members, timing.all_time).link(call("K1ANN"), call("W1RLY"))
    else panic("both have logs")
  expect link.clear
    == if is_first_wrong { Tally { chances: 2, missed: 1 } } else { Tally { chances: 1 } }
}

// ## CLOCKS

const ann_set = "K1ANN logs=1 set=1 conflict=0 fast=3000..3000 error=80 disagrees=none"
const bob_set = "K1BOB logs=1 set=1 conflict=0 fast=-2000..-2000 error=80 disagrees=none"
const relay_as_sent = "W1RLY logs=1 set=0 conflict=0 fast=none error=20 disagrees=none"

fn unset(station: Str) -> Text {
  "{station} logs=1 set=0 conflict=0 fast=none error=5000 disagrees=none"
}

test "CLOCKS shows how each log was set, even in a period that holds no fix" {
  period = each(timing.all_time, seconds(900, 1100))
  expect clock_lines(club(), period) == [ann_set, bob_set, relay_as_sent]
  expect clock_lines(club(wander: none), period) == [unset("K1ANN"), unset("K1BOB"), relay_as_sent]
  expect clock_lines(club(), seconds(5000, 6000)).is_empty()
}

fn with_one_changed(index: Size, later_by: Int) -> List<Text> {
  var heard = copy at_relay
  heard[index].at += later_by
  clock_lines(club(relay: log(heard: heard)))
}

test "the middle of a range is rounded down, and an empty range is a conflict" {
  expect with_one_changed(20, later_by: 1)[1]
    == "K1BOB logs=1 set=1 conflict=0 fast=-2001..-2001 error=80 disagrees=none"
  expect with_one_changed(0, later_by: 100)[0]
    == "K1ANN logs=1 set=1 conflict=0 fast=2950..2950 error=30 disagrees=none"
  expect with_one_changed(0, later_by: 101)[0]
    == "K1ANN logs=1 set=0 conflict=1 fast=none error=5000 disagrees=none"
}

test "a fix goes by the other log as it was sent" {
  (relayed, from_ann) = (bursts("W1RLY", 1, from: 101), bursts("K1ANN", 1, from: 204))
  members = [
    member("K1ANN", [steady(from_ann, hearing(relayed, late_by: 3000))]),
    member("K1BOB", [steady(heard: hearing(from_ann, late_by: -5000))]),
    member("W1RLY", [log(relayed)]),
  ]
  expect clock_lines(members)[..2]
    == [ann_set, "K1BOB logs=1 set=1 conflict=0 fast=-2485..-2485 error=2545 disagrees=none"]
}

test "a frame that could be either of two sets nothing" {
  (first, second) = (bursts("K1ANN", 1, from: 104)[0], bursts("K1ANN", 1, from: 108)[0])
  (frame, expected) = each((first.frame, "{ann_set}"), (second.frame, unset("K1ANN")))
  members = [
    member("K1ANN", [steady([Burst { ..first, frame }, second])]),
    member("W1RLY", [log(heard: hearing([second], late_by: -3000))]),
  ]
  expect clock_lines(members)[0] == expected
}

test "a log is set only if that lowers its error" {
  (clock_error, expected) =
    each((80, "set=0 conflict=0 fast=none"), (81, "set=1 conflict=0 fast=0..0"))
  members = [
    member("K1ANN", [log(ann_heard, clock_error: clock_error, wander: 30)]),
    member("W1RLY", [log(heard: hearing(ann_heard))]),
  ]
  expect clock_lines(members)[0] == "K1ANN logs=1 {expected} error=80 disagrees=none"
}

test "a clock that's worse than its log says disagrees, as sender and as receiver" {
  var members = club()
  members[0].logs = [log(ann_heard + bursts("K1ANN", 6, from: 1004))]
  expect clock_lines(members) == [
    "K1ANN logs=1 set=0 conflict=0 fast=none error=20 disagrees=W1RLY",
    bob_set,
    "W1RLY logs=1 set=0 conflict=0 fast=none error=20 disagrees=K1ANN",
  ]
}

// Ann's stray is moved 3 s back, out of her own log and into one of Bob's that ended before it
// began.
test "a disagreement is listed even if the other log is outside the period" {
  relayed = bursts("W1RLY", 1, from: 1100)
  heard = hearing(bursts("K1BOB", 1, from: 1000)) + hearing(relayed, late_by: 3000)
  members = [
    member("K1ANN", [steady(heard: heard, span: seconds(1000, 2000))]),
    member("K1BOB", [log(span: seconds(0, 999))]),
    member("W1RLY", [log(relayed)]),
  ]
  expect clock_lines(members, seconds(1900, 2000))[0] == ann_set.replace("none", "K1BOB")
  expect clock_lines(members, seconds(0, 1))[0]
    == "K1BOB logs=1 set=0 conflict=0 fast=none error=20 disagrees=K1ANN"
}

// ## Random channels

test "CLOCKS agrees with the plain model" (seed: u64, wrong_clocks: Bool) {
  world = random_world(seed, Conditions { steady: true, shifts: 8, wrong_clocks })
  (members, period) = (world.members(), each(timing.all_time, world.period))
  expect clock_lines(members, period) == Model(members, period).clocks()
}

test "the random channels have logs that are set, in conflict and in disagreement" {
  lines = List.filled_by(100, i => i).flat_map(seed => {
    world = random_world(u64(seed), Conditions { steady: true, shifts: 8, wrong_clocks: true })
    clock_lines(world.members())
  })

  expect lines.count(it => not it.contains(" set=0 ")) > lines.size / 2
  expect lines.count(it => not it.contains(" conflict=0 ")) > 10
  expect lines.count(it => not it.ends_with("=none")) > 10
}

test "an honest log is never in conflict, and its times are truly within its new error" (
  seed: u64,
) {
  world = random_world(seed, Conditions { steady: true, shifts: 8, fading: true })
  state = state_of(world.members())
  clocks = Clocks(state, timing.all_time)
  for shift in world.shifts {
    (station, start) = (shift.station, shift.reading(shift.span.start) * world.tick)
    [span] =
      state.spans_overlapping(station, Span { start, end: start + 1 }) else panic("it was saved")
    expect state.read_log(station, span, saved => clocks.verdict(station, saved)) is not :conflict
    used = clocks.read_log(station, span)
    for time in [shift.span.start, shift.span.end] {
      expect ((shift.reading(time) - time) * world.tick - used.fast).abs() <= used.clock_error
    }
  }
}
