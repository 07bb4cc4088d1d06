import ./channel { call }
import ./links { Tally }
import ./logs { Reception }
import ./schedules { bursts, hearing, links_to_relay, log, member, report, seconds, steady }
import ./worlds { Conditions, Member, names, random_world, state_of, survey_of }

const ann_heard = bursts("K1ANN", 20, from: 104)
const bob_heard = bursts("K1BOB", 20, from: 103)
const at_relay = hearing(ann_heard, late_by: -3000) + hearing(bob_heard, late_by: 2000)

// Ann's clock is 3 s fast, and Bob's is 2 s slow. The relay loses the last 6 frames of each.
fn club(
  bobs_last: Int = 999,
  relay: StationLog = log(heard: at_relay),
  wander: ClockError? = 30,
) -> List<Member> {
  [
    member("K1ANN", [steady(ann_heard + bursts("K1ANN", 6, from: 1004), wander: wander)]),
    member("K1BOB", [steady(bob_heard + bursts("K1BOB", 6, from: bobs_last), wander: wander)]),
    member("W1RLY", [relay]),
  ]
}

test "a collision between two loose clocks is found, if their logs are steady" {
  expect report(:collisions, club())
    == ["K1ANN+K1BOB hidden at=W1RLY links=deaf,deaf lost_clear=0/20,0/20 lost_together=6/6,6/6"]
  expect report(:collisions, club(wander: none)).is_empty()
}

test "frames that only seem to overlap are lost in the clear" {
  expect report(:collisions, club(bobs_last: 1004)).is_empty()
  expect links_to_relay(club(bobs_last: 1004))[0]
    == "K1ANN>W1RLY good reverse=unknown heard=20 lost_clear=6/26 lost_overlapped=0/0"
}

test "a relay that was really transmitting misses nothing" {
  expect links_to_relay(club(relay: log(bursts("W1RLY", 6, from: 1001), at_relay)))[0]
    == "K1ANN>W1RLY good reverse=unknown heard=20 lost_clear=0/20 lost_overlapped=0/0"
}

test "a set log keeps its entries, and covers only what its two spans share" {
  sent = bursts("K1ANN", 1, from: 1002) + bursts("K1ANN", 20, from: 1104)
  var relayed = [997, 1001, 1995, 1997].flat_map(start => bursts("W1RLY", 1, start))
  relayed[0].span = Span { start: 997_500, end: 998_500 }
  members = [
    member("K1ANN", [steady(sent, span: seconds(1000, 2000))]),
    member("W1RLY", [log(relayed, hearing(sent, late_by: -3000))]),
  ]
  expect report(:links, members) == [
    "K1ANN>W1RLY good reverse=unknown heard=21 lost_clear=0/21 lost_overlapped=0/0",
    "W1RLY>K1ANN unknown reverse=good heard=0 lost_clear=2/2 lost_overlapped=0/0",
  ]
}

test "a period goes by the moved times, and by fixes that are outside it" {
  expect links_to_relay(club(), seconds(100, 103))[0]
    == "K1ANN>W1RLY unrated reverse=unknown heard=1 lost_clear=0/1 lost_overlapped=0/0"
  expect links_to_relay(club(), seconds(900, 1100))[0]
    == "K1ANN>W1RLY unknown reverse=unknown heard=0 lost_clear=0/0 lost_overlapped=6/6"
}

test "a reception that's moved to before 1970 still counts" {
  relayed = bursts("W1RLY", 1, from: 101)
  heard = hearing(bursts("N0OUT", 1, from: 0)) + hearing(relayed, late_by: 3000)
  members = [member("K1ANN", [steady(heard: heard)]), member("W1RLY", [log(relayed)])]
  expect report(:links, members)[0].starts_with("N0OUT>K1ANN unrated reverse=unknown heard=1 ")
  expect not report(:links, members, seconds(0, 5000))[0].starts_with("N0OUT")
}

// Ann's second log is set 3 s back, which puts its first frame in the span of her first log.
test "a moved frame is set aside with its own log, and not with the one that it lands in" {
  (first, second) = (bursts("K1ANN", 1, from: 500), bursts("K1ANN", 2, from: 1001))
  is_first_wrong = each(true, false)
  wrong: List<Reception> =
    hearing(bursts("K1ANN", 1, from: if is_first_wrong { 600 } else { 1500 }))
  members = [
    member("K1ANN", [
      log(first, span: seconds(0, 1000)),
      steady(second, span: seconds(1000, 2000)),
    ]),
    member("W1RLY", [log(heard: hearing(first) + hearing(second[1..], late_by: -3000) + wrong)]),
  ]
  link = survey_of(members, timing.all_time).link(call("K1ANN"), call("W1RLY"))
    else panic("both have logs")
  expect link.clear
    == if is_first_wrong { Tally { chances: 2, missed: 1 } } else { Tally { chances: 1 } }
}

// ## Random channels

test "an honest log is never in conflict, and its times are truly within its new error" (
  seed: u64,
) {
  world = random_world(seed, Conditions { steady: true, shifts: 8, fading: true })
  state = state_of(world.members())
  clocks = Clocks(state, timing.all_time)
  for shift in world.shifts {
    (station, start) = (call(names[shift.station]), shift.reading(shift.span.start) * world.tick)
    [span] =
      state.spans_overlapping(station, Span { start, end: start + 1 }) else panic("it was saved")
    expect state.read_log(station, span, saved => clocks.verdict(station, saved)) is not :conflict
    used = clocks.read_log(station, span)
    for time in [shift.span.start, shift.span.end] {
      expect ((shift.reading(time) - time) * world.tick - used.fast).abs() <= used.clock_error
    }
  }
}
