import ./clubs { links_to_relay, Member, member, report, survey_of }
import ./logs { StationLog }
import ./sample_logs { bob, Burst, bursts, call, hearing, log, ms, seconds }
import ./timing { Span }

const early = seconds(0, 4000)
const late = seconds(4000, 5000)

// Ann's clock is 2 s ahead in her second log. Before that, she and Bob lose `collisions` frames.
fn club_with_a_slip(collisions: Size) -> List<Member> {
  (ann_early, ann_late) = (bursts("K1ANN", 300, from: 1), bursts("K1ANN", 8, from: 4005))
  from_bob = bursts("K1BOB", 300, from: 5) + bursts("K1BOB", 8, from: 4005)
  [
    member("K1ANN", [
      log(ann_early + bursts("K1ANN", collisions, from: 3101), span: early),
      log(ann_late, span: late),
    ]),
    member("K1BOB", [log(from_bob + bursts("K1BOB", collisions, from: 3101))]),
    member("W1RLY", [
      log(heard: hearing(ann_early + from_bob) + hearing(ann_late, late_by: -2000)),
    ]),
  ]
}

test "nobody is blamed because a clock slipped for one log" {
  club = club_with_a_slip(collisions: 0)
  expect report(:collisions, club).is_empty()
  expect links_to_relay(club) == [
    "K1ANN>W1RLY good reverse=unknown heard=308 lost_clear=0/300 lost_overlapped=0/0",
    "K1BOB>W1RLY good reverse=unknown heard=308 lost_clear=0/300 lost_overlapped=0/0",
  ]
}

test "a collision in the station's other logs is still found" {
  expect report(:collisions, club_with_a_slip(collisions: 6))
    == ["K1ANN+K1BOB hidden at=W1RLY links=deaf,deaf lost_clear=0/300,0/300 lost_together=6/6,6/6"]
}

// Ann's second log has `count` frames, and the relay logs the last of them 2 s late.
fn club_with_one_stray(count: Size) -> List<Member> {
  (first, second) = (bursts("K1ANN", 300, from: 1), bursts("K1ANN", count, from: 4001))
  heard = hearing(first + second[..count - 1]) + hearing(second[count - 1..], late_by: 2000)
  [
    member("K1ANN", [log(first, span: early), log(second, span: late)]),
    member("W1RLY", [log(heard: heard)]),
  ]
}

test "two logs disagree at one stray in twenty" {
  expect links_to_relay(club_with_one_stray(20))
    == ["K1ANN>W1RLY good reverse=unknown heard=320 lost_clear=0/300 lost_overlapped=0/0"]
  expect links_to_relay(club_with_one_stray(21))
    == ["K1ANN>W1RLY good reverse=unknown heard=321 lost_clear=1/321 lost_overlapped=0/0"]
}

test "two logs disagree in a period that doesn't have the stray" {
  expect links_to_relay(club_with_one_stray(20), seconds(4000, 4100))
    == ["K1ANN>W1RLY unrated reverse=unknown heard=10 lost_clear=0/0 lost_overlapped=0/0"]
}

test "a frame that the sender's next log lists is no stray, however far that is from the period" {
  (first, next) = (bursts("K1ANN", 10, from: 1), bursts("K1ANN", 1, from: 4000))
  poor_clock = log(next, span: late, clock_error: 5000)
  club = [
    member("K1ANN", [log(first, span: early), poor_clock]),
    member("W1RLY", [log(heard: hearing(first) + hearing(next, late_by: -2000))]),
  ]
  expect links_to_relay(club, seconds(0, 100))
    == ["K1ANN>W1RLY good reverse=unknown heard=10 lost_clear=0/10 lost_overlapped=0/0"]
}

test "a frame across two of a rival's logs is held against it once, unless both disagree" {
  (is_first_wrong, is_second_wrong) = (each(false, true), each(false, true))
  (first, second) = (bursts("K1ANN", 1, from: 3999), bursts("K1ANN", 1, from: 4000))
  heard = hearing(first, late_by: if is_first_wrong { -2000 } else { 0 })
    + hearing(second, late_by: if is_second_wrong { 2000 } else { 0 })
  across = Burst { sender: bob, span: seconds(3999, 4001), frame: 0 }
  club = [
    member("K1ANN", [log(first, span: early), log(second, span: late)]),
    member("K1BOB", [log([across])]),
    member("W1RLY", [log(heard: heard)]),
  ]
  link =
    survey_of(club, timing.all_time).link(call("K1BOB"), call("W1RLY")) else panic("both have logs")
  expect link.clear.chances == 0
  expect link.together_with(call("K1ANN")).chances
    == if is_first_wrong and is_second_wrong { 0 } else { 1 }
}

type Slip = Int where -3 <= it <= 3  // How many seconds a log's clock is ahead.

// Ann and Bob take turns, and the relay hears every frame. Each keeps three logs.
test "a relay that hears every frame shows no loss and no overlap, however the clocks slip" (
  anns: [Slip; 3],
  bobs: [Slip; 3],
  relays: [Slip; 3],
) {
  var club = [member("K1ANN", []), member("K1BOB", []), member("W1RLY", [])]
  for shift in 0..3 {
    start = 10 + 200 * shift
    span = seconds(start, start + 150)
    (from_ann, from_bob) = (bursts("K1ANN", 12, start + 10), bursts("K1BOB", 12, start + 12))
    club[0].logs.push(slipped(from_ann, [], span, anns[shift]))
    club[1].logs.push(slipped(from_bob, [], span, bobs[shift]))
    club[2].logs.push(slipped([], from_ann + from_bob, span, relays[shift]))
  }

  survey = survey_of(club, each(timing.all_time, seconds(100, 450)))
  for sender in ["K1ANN", "K1BOB"] {
    link = survey.link(call(sender), call("W1RLY")) else panic("both have logs")
    expect link.clear.missed == 0 and link.overlapped.chances == 0 and link.together.is_empty()
  }
}

// The log of these true times, by a clock that has slipped.
fn slipped(sent: [Burst], heard: [Burst], span: Span, slip: Slip) -> StationLog {
  ahead = 1000 * slip
  log(
    sent.map(it => it.moved(ahead)),
    hearing(heard, ahead),
    ms(span.start + ahead, span.end + ahead),
  )
}
