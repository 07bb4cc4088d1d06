import ./clubs { links_to_relay, Member, member, report }
import ./sample_logs { ann, bob, Burst, hearing, log, seconds }
import ./timing { ClockError }

test "a link is graded on its frames in the clear" {
  (receptions, chances, missed, expected) = each(
    (0, 9, 9, Grade.unknown),
    (0, 10, 10, Grade.deaf),
    (1, 9, 9, Grade.unrated),
    (1, 10, 10, Grade.weak),
    (75, 100, 25, Grade.weak),
    (76, 100, 24, Grade.good),
  )
  link = Link {
    sender: ann,
    receiver: bob,
    receptions,
    clear: Tally { chances, missed },
    overlapped: Tally { chances: 500, missed: 500 },
  }

  expect link.grade() == expected
}

test "one stray in twenty puts a link in dispute" {
  link = Link {
    sender: ann,
    receiver: bob,
    receptions: 90,
    strays: 1,
    clear: Tally { chances: 20 },
  }

  expect Link { ..link, matched: 19 }.grade() == :disputed
  expect Link { ..link, matched: 20 }.grade() == :good
}

// ## Retries

// A frame of a second, whose checksum is the second at which it was first tried.
fn try_at(sender: Callsign, first: Size, later_by: Size = 0) -> Burst {
  Burst { sender, span: seconds(first + later_by, first + later_by + 1), frame: u32(first) }
}

const hour = seconds(0, 3600)

// The relay loses every second packet of Ann's, and hears its retry. It loses a quarter of Bob's.
fn club_with_retries(
  anns_error: ClockError,
  anns_wander: ClockError?,
  relays_error: ClockError,
) -> List<Member> {
  got_through = List.filled_by(40, i => try_at(ann, 30 + 60 * i, later_by: 4 * (i % 2)))
  lost = List.filled_by(20, i => try_at(ann, 90 + 120 * i))
  from_bob = List.filled_by(40, i => try_at(bob, 60 + 60 * i))
  at_relay = got_through + from_bob.filter(it => it.frame % 240 != 0)
  [
    member("K1ANN", [log(got_through + lost, hearing(from_bob), hour, anns_error, anns_wander)]),
    member("K1BOB", [log(from_bob, [], hour)]),
    member("W1RLY", [log([], hearing(at_relay), hour, relays_error)]),
  ]
}

test "a weak link isn't good, or offered as a relay, because a loose clock hides its retries" {
  (anns_error, relays_error) = each((5000, 20), (20, 5000))
  club = club_with_retries(anns_error, none, relays_error)
  expect links_to_relay(club)[0]
    == "K1ANN>W1RLY unrated reverse=unknown heard=40 lost_clear=0/20 lost_overlapped=0/0"
  expect report(:helpers, club).has("K1BOB>W1RLY weak via=none")
}

test "with a good or a steady clock, each try is counted" {
  (error, wander) = each((20, none), (5000, some(30)))
  expect links_to_relay(club_with_retries(error, wander, 20))[0]
    == "K1ANN>W1RLY weak reverse=unknown heard=40 lost_clear=20/60 lost_overlapped=0/0"
}

test "a link is unrated if it would be weak with all its repeated frames lost" {
  (count, expected) = each(
    (12, "K1ANN>W1RLY unrated reverse=unknown heard=14 lost_clear=0/12 lost_overlapped=0/0"),
    (13, "K1ANN>W1RLY good reverse=unknown heard=15 lost_clear=0/13 lost_overlapped=0/0"),
  )
  got_through = List.filled_by(count, i => try_at(ann, 30 + 60 * i))
    + [try_at(ann, 1000, later_by: 4), try_at(ann, 1100, later_by: 4)]
  club = [
    member("K1ANN", [log(got_through + [try_at(ann, 1000), try_at(ann, 1100)], [], hour, 5000)]),
    member("W1RLY", [log([], hearing(got_through), hour)]),
  ]
  expect links_to_relay(club) == [expected]
}

test "repeated frames count against a link only if they're in the period, and would have been clear" {
  got_through = List.filled_by(12, i => try_at(ann, 30 + 60 * i))
    + [try_at(ann, 1000, later_by: 4), try_at(ann, 1100, later_by: 4)]
  anns =
    member("K1ANN", [log(got_through + [try_at(ann, 1000), try_at(ann, 1100)], [], hour, 5000)])
  pair = [anns, member("W1RLY", [log([], hearing(got_through), hour)])]
  expect links_to_relay(pair)[0].starts_with("K1ANN>W1RLY unrated ")
  expect links_to_relay(pair, seconds(0, 900))
    == ["K1ANN>W1RLY good reverse=unknown heard=12 lost_clear=0/12 lost_overlapped=0/0"]

  from_bob = [try_at(bob, 1002), try_at(bob, 1102)]
  club = [
    anns,
    member("K1BOB", [log(from_bob, [], hour)]),
    member("W1RLY", [log([], hearing(got_through + from_bob), hour)]),
  ]
  expect links_to_relay(club)[0]
    == "K1ANN>W1RLY good reverse=unknown heard=14 lost_clear=0/12 lost_overlapped=0/0"
}

type Pause = Int where 1 <= it <= 12     // In seconds.
type Looseness = Int where 0 <= it <= 7  // In seconds.

// A packet gets through at once, or is lost and tried once more.
data Retry { after: Pause, gets_through: Bool }

test "a link that really loses a quarter of its frames is never good" (
  retries: [Retry?; 12],
  anns: Looseness,
  relays: Looseness,
) {
  var got_through = List.filled_by(10, i => try_at(ann, 60 + 60 * i)), lost = List<Burst>()
  for i, retry in retries {
    first = try_at(ann, 1000 + 60 * i)
    if retry is not some(it) {
      got_through.push(first)
      continue
    }

    lost.push(first)
    second = try_at(ann, 1000 + 60 * i, later_by: it.after)
    if it.gets_through { got_through.push(second) } else { lost.push(second) }
  }

  club = [
    member("K1ANN", [log(got_through + lost, [], hour, 1000 * anns)]),
    member("W1RLY", [log([], hearing(got_through), hour, 1000 * relays)]),
  ]
  is_weak = 4 * lost.size >= got_through.size + lost.size
  expect not (is_weak and links_to_relay(club)[0].contains(" good "))
}
