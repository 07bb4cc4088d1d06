import ./logs { Reception }
import ./schedules { bursts, hearing, links_to_relay, log, member, report }
import ./worlds { Member }

const from_ann = bursts("K1ANN", 40, from: 1)
const sound = "K1ANN>W1RLY good reverse=unknown heard=20 lost_clear=0/20 lost_overlapped=20/20"
const weak = "K1ANN>W1RLY weak reverse=unknown heard=20 lost_clear=20/40 lost_overlapped=0/0"

// N0OUT's frames end this many milliseconds after each of Ann's last 20 starts.
fn outsider(ends_after: Int) -> List<Reception> {
  hearing(bursts("N0OUT", 20, from: 200), late_by: ends_after)
}

// The relay hears Ann's first 20 frames, and loses the rest.
fn ann_and_relay(also_heard: [Reception]) -> List<Member> {
  [
    member("K1ANN", [log(from_ann)]),
    member("W1RLY", [log(heard: hearing(from_ann[..20]) + also_heard)]),
  ]
}

test "frames that are lost to an outsider don't make a link weak" {
  club = ann_and_relay(outsider(ends_after: each(41, 500, 959)))
  expect report(:weak, club).is_empty() and report(:collisions, club).is_empty()
  expect report(:links, club)
    == [sound, "N0OUT>W1RLY unrated reverse=unknown heard=20 lost_clear=0/0 lost_overlapped=0/0"]
}

test "an outsider's frame has to have surely ended during the lost one" {
  expect links_to_relay(ann_and_relay(outsider(ends_after: each(40, 960))))[0] == weak
}

test "any member's log can show the outsider, if the relay has ever heard it" {
  bob = member("K1BOB", [log(heard: outsider(ends_after: 500))])
  expect links_to_relay(ann_and_relay(hearing(bursts("N0OUT", 1, from: 899))) + [bob])[0] == sound
  expect links_to_relay(ann_and_relay([]) + [bob])[0] == weak
}
