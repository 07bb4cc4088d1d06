import ./clubs { links_to_relay, Member, member, report, survey_of }
import ./links { Tally }
import ./logs { Reception }
import ./sample_logs { bursts, call, hearing, log, seconds }
import ./timing

const from_ann = bursts("K1ANN", 40, from: 1)
const sound = "K1ANN>W1RLY good reverse=unknown heard=20 lost_clear=0/20 lost_overlapped=20/20"
const weak = "K1ANN>W1RLY weak reverse=unknown heard=20 lost_clear=20/40 lost_overlapped=0/0"

// N0OUT's frames end this many milliseconds after each of Ann's last 20 starts.
fn outsider(ends_after: Int) -> List<Reception> {
  hearing(bursts("N0OUT", 20, from: 200), late_by: ends_after)
}

// The relay hears Ann's first 20 frames, and loses the rest.
fn ann_and_relay(also_heard: [Reception]) -> List<Member> {
  [
    member("K1ANN", [log(from_ann)]),
    member("W1RLY", [log(heard: hearing(from_ann[..20]) + also_heard)]),
  ]
}

test "frames that are lost to an outsider don't make a link weak" {
  club = ann_and_relay(outsider(ends_after: each(41, 500, 959)))
  expect report(:weak, club).is_empty() and report(:collisions, club).is_empty()
  expect report(:links, club)
    == [sound, "N0OUT>W1RLY unrated reverse=unknown heard=20 lost_clear=0/0 lost_overlapped=0/0"]
}

test "an outsider's frame has to have surely ended during the lost one" {
  expect links_to_relay(ann_and_relay(outsider(ends_after: each(40, 960))))[0] == weak
}

test "any member's log can show the outsider, if the relay has ever heard it" {
  witness = member("K1BOB", [log(heard: outsider(ends_after: 500))])
  expect links_to_relay(ann_and_relay(hearing(bursts("N0OUT", 1, from: 899))) + [witness])[0]
    == sound
  expect links_to_relay(ann_and_relay([]) + [witness])[0] == weak
}

type Inside = Int where 41 <= it <= 959  // Milliseconds into a frame, beyond any doubt.
type Witness = sender | relay | third_member

// Each of `ends` is a logged frame that N0OUT ended during one of Ann's.
data Clash { is_lost: Bool, ends: List<(Witness, Inside)> } where not ends.is_empty()

// N0OUT may be a member, but no log of its own covers the time.
test "a link that loses frames only to outsiders loses none in the clear, whoever heard them" (
  fates: [Clash?; 12],
  has_other_logs: Bool,
) {
  sent = bursts("K1ANN", fates.size, from: 1001)
  var heard = Map.of(Witness.all, it => (it, List<Reception>()))
  heard[:relay] = hearing(bursts("N0OUT", 1, from: 1))
  for i, fate in fates {
    if fate?.is_lost != true { heard[:relay] += hearing([sent[i]]) }
    clash = fate else continue
    for (witness, after) in clash.ends {
      heard[witness].push(Reception {
        sender: call("N0OUT"),
        frame: 0,
        at: sent[i].span.start + after,
      })
    }
  }

  other_logs = [log(span: seconds(100, 1000)), log(span: seconds(1200, 5000))]
  club = [
    member("K1ANN", [log(sent, heard[:sender])]),
    member("K1BOB", [log(heard: heard[:third_member])]),
    member("W1RLY", [log(heard: heard[:relay])]),
    member("N0OUT", if has_other_logs { other_logs[..] } else { [] }),
  ]
  survey = survey_of(club, each(timing.all_time, seconds(1000, 1200)))
  link = survey.link(call("K1ANN"), call("W1RLY")) else panic("both have logs")
  clashes = fates.filter_map(it => it)
  expect link.clear == Tally { chances: fates.size - clashes.size }
  expect link.overlapped == Tally { chances: clashes.size, missed: clashes.count(it => it.is_lost) }
  expect link.together.is_empty()
}
