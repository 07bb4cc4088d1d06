import random
import ./channel { Channel }
import ./clubs { Member, member, report, state_of, survey_of }
import ./logs { StationLog }
import ./model { Model }
import ./sample_logs { bursts, hearing, log, seconds }
import ./timing { Span }
import ./worlds { Conditions, random_world }

test "each direction is measured by itself" {
  var channel = Channel("A B")
  channel.send(10, "A>B")
  expect report(:links, channel.members())
    == ["A>B good reverse=unknown heard=10 lost_clear=0/10 lost_overlapped=0/0"]
  expect report(:one_way, channel.members()).is_empty()

  channel.send(10, "B>")
  expect report(:links, channel.members()) == [
    "A>B good reverse=deaf heard=10 lost_clear=0/10 lost_overlapped=0/0",
    "B>A deaf reverse=good heard=0 lost_clear=10/10 lost_overlapped=0/0",
  ]
  expect report(:one_way, channel.members())
    == ["A>B good reverse=deaf heard=10 lost_clear=0/10 lost_overlapped=0/0"]
  expect report(:weak, channel.members()).is_empty()

  channel.send(2, "B>A")
  expect report(:one_way, channel.members()).is_empty()
  expect report(:weak, channel.members())
    == ["B>A weak reverse=good heard=2 lost_clear=10/12 lost_overlapped=0/0"]
}

test "losses during an overlap are kept apart, and don't make a link weak" {
  var channel = Channel("A B R")
  channel.send(10, "A>R")
  channel.send(1, "B>R")
  channel.send(30, "A> B>")
  channel.send(7, "A> B>", stagger: 990)  // The clocks can't tell whether these overlapped.
  expect report(:links, channel.members()) == [
    "A>B deaf reverse=unknown heard=0 lost_clear=10/10 lost_overlapped=0/0",
    "A>R good reverse=unknown heard=10 lost_clear=0/10 lost_overlapped=30/30",
    "B>A unknown reverse=deaf heard=0 lost_clear=1/1 lost_overlapped=0/0",
    "B>R unrated reverse=unknown heard=1 lost_clear=0/1 lost_overlapped=30/30",
  ]
}

test "a station that the receiver never hears doesn't make an overlap" {
  var channel = Channel("A FAR R")
  channel.send(10, "A>R FAR>")
  expect report(:links, channel.members())[0]
    .starts_with("A>R good reverse=unknown heard=10 lost_clear=0/10 ")
}

test "a station that sends no logs is on the map, but is never rated or called deaf" {
  var channel = Channel("A")
  channel.send(20, "DX>A")
  channel.send(20, "A>")
  expect report(:links, channel.members())
    == ["DX>A unrated reverse=unknown heard=20 lost_clear=0/0 lost_overlapped=0/0"]
}

test "a clock that's worse than its log says is reported, and not taken for a weak link" {
  var channel = Channel("A B")
  channel.send(10, "A>B")
  channel.fast_clocks["B"] = 40
  expect report(:links, channel.members())[0].starts_with("A>B good ")

  channel.fast_clocks["B"] = each(41, -41, 5000)
  expect report(:links, channel.members()) == ["A>B disputed reverse=unknown heard=10 unmatched=10"]
  expect report(:weak, channel.members()).is_empty()
}

test "a frame that the sender's next log lists, within its clock error, doesn't dispute a link" {
  sent = bursts("A", 1, from: 100)
  members = [
    member("A", [
      log(span: seconds(0, 100)),
      log(sent, span: seconds(100, 200), clock_error: 5000),
    ]),
    member("B", [log(heard: hearing(sent, late_by: -2000), span: seconds(0, 200))]),
  ]
  expect report(:links, members)
    == ["A>B unrated reverse=unknown heard=1 lost_clear=0/1 lost_overlapped=0/0"]
}

// A and B both reach the relay R, and don't hear each other.
fn hidden_pair(members: Str = "A B R") -> Channel {
  var channel = Channel(members)
  for frame in ["A>R", "B>R", "R>A,B"] { channel.send(20, frame) }
  channel
}

test "two stations that can't hear each other collide at the relay" {
  var channel = hidden_pair()
  channel.send(8, "A> B>")
  expect report(:collisions, channel.members())
    == ["A+B hidden at=R links=deaf,deaf lost_clear=0/20,0/20 lost_together=8/8,8/8"]

  channel.send(80, "A>B,R")
  expect report(:collisions, channel.members())[0]
    .starts_with("A+B half_hidden at=R links=good,deaf ")
}

test "a period in which a known neighbor is always drowned out doesn't make a link weak" {
  var channel = Channel("A B R")
  channel.send(1, "B>R")
  channel.send(10, "A>R")
  channel.send(10, "A> B>")

  // It starts just after the only frame that R heard from B.
  survey = survey_of(channel.members(), Span { start: 15_000, end: 900_000 })
  expect lines(:weak, survey).is_empty()
  expect lines(:links, survey).filter(line => line.contains(">R ")) == [
    "A>R good reverse=unknown heard=10 lost_clear=0/10 lost_overlapped=10/10",
    "B>R unknown reverse=unknown heard=0 lost_clear=0/0 lost_overlapped=10/10",
  ]
}

test "a pair that collides every time shows in LINKS, and not in COLLISIONS" {
  var channel = Channel("A B R")
  channel.send(20, "A> B>")
  expect report(:links, channel.members()) == [
    "A>R deaf reverse=unknown heard=0 lost_clear=20/20 lost_overlapped=0/0",
    "B>R deaf reverse=unknown heard=0 lost_clear=20/20 lost_overlapped=0/0",
  ]

  channel.send(1, "A>R B>R")
  expect report(:collisions, channel.members()).is_empty()
  expect report(:links, channel.members()) == [
    "A>R unrated reverse=unknown heard=1 lost_clear=0/0 lost_overlapped=20/21",
    "B>R unrated reverse=unknown heard=1 lost_clear=0/0 lost_overlapped=20/21",
  ]
}

test "it's still a collision if the relay captures one of the two" {
  var channel = hidden_pair()
  channel.send(8, "A> B>R")
  expect report(:collisions, channel.members())
    == ["A+B hidden at=R links=deaf,deaf lost_clear=0/20,0/20 lost_together=8/8,0/8"]
}

test "nobody is blamed for losses unless the frames surely overlapped" {
  var channel = hidden_pair()
  channel.send(50, "A> B>", stagger: each(960, 1000, 1040, 5000))
  expect report(:collisions, channel.members()).is_empty()
}

test "nobody is blamed for overlaps that do no harm, or while the relay is sending" {
  var channel = hidden_pair()
  channel.send(50, each("A>R B>R", "A> B> R>"))
  expect report(:collisions, channel.members()).is_empty()
}

test "nobody is blamed on the word of a wrong clock" {
  var channel = hidden_pair()
  channel.send(50, "A> B>R", stagger: 2000)
  channel.fast_clocks["B"] = -2000
  expect report(:collisions, channel.members()).is_empty()
}

test "a distant station that sends at the same time isn't blamed" {
  var channel = hidden_pair("A B FAR R")
  channel.send(8, "A> B> FAR>")
  expect report(:collisions, channel.members()).map(line => line.cut(' ').0).join(" ") == "A+B"
}

test "three that beacon together are each blamed, and the worst pair comes first" {
  var channel = hidden_pair("A B C R")
  channel.send(20, "C>R")
  channel.send(8, "A> B> C>")
  channel.send(1, "B> C>")
  expect report(:collisions, channel.members()).map(line => line.cut(' ').0).join(" ")
    == "B+C A+B A+C"
}

test "stations that are out of range need no help until they collide" {
  var channel = hidden_pair()
  expect report(:helpers, channel.members()).is_empty()
  channel.send(8, "A> B>")
  expect report(:helpers, channel.members())
    == ["A>B collides via=R:100%", "B>A collides via=R:100%"]
}

test "a helper has to hear the sender and be heard by the receiver, and the reverse is no use" {
  var channel = Channel("A B H")
  for frame in ["B>A,H", "H>A"] { channel.send(20, frame) }
  channel.send(20, "A>")
  expect report(:helpers, channel.members()).has("A>B one_way via=none")

  channel.send(80, "A>H")
  expect report(:helpers, channel.members()).has("A>B one_way via=none")

  channel.send(80, "H>A,B")
  expect report(:helpers, channel.members()) == ["A>B one_way via=H:64%"]
}

test "the best three helpers are listed" {
  var channel = Channel("A B H1 H2 H3 H4")
  channel.send(7, "A>B,H1,H2,H3,H4")
  channel.send(1, "A>H1,H2,H3,H4")
  channel.send(1, "A>H2,H3,H4")
  channel.send(1, "A>H3")
  for helper in ["H1", "H2", "H3", "H4"] {
    channel.send(10, "{helper}>A,B,H1,H2,H3,H4".replace(",{helper}", ""))
  }

  expect report(:helpers, channel.members()) == ["A>B weak via=H3:100%,H2:90%,H4:90%"]
}

test "a helper that would deliver less than the weak link isn't suggested" {
  var channel = Channel("A B H")
  for (times, frame) in [(7, "A>B,H"), (1, "A>H"), (2, "A>"), (8, "H>A,B"), (2, "H>A")] {
    channel.send(times, frame)
  }

  expect report(:helpers, channel.members()) == ["A>B weak via=none"]
}

test "a helper that would deliver just as much isn't suggested" {
  var channel = Channel("A B H")
  for (times, frame) in [(16, "A>B,H"), (4, "A>H"), (5, "A>"), (8, "H>A,B"), (2, "H>A")] {
    channel.send(times, frame)
  }

  expect report(:helpers, channel.members()) == ["A>B weak via=none"]
}

// These channels run for long enough that links get rated and pairs get blamed.
const busy = Conditions { stations: 5, shifts: 24, checksums: 50, pause: 90, fading: true }

test "every report agrees with the plain model" (seed: u64, wrong_clocks: Bool, outsider: Bool) {
  world =
    random_world(seed, Conditions { ..busy, wrong_clocks, outsider, steady: each(false, true) })
  (members, period) = (world.members(), each(timing.all_time, world.period))
  (survey, chart) = (survey_of(members, period), Model(members, period).chart())
  expect lines(:links, survey) == chart.links()
  expect lines(:weak, survey) == chart.weak()
  expect lines(:one_way, survey) == chart.one_way()
  expect lines(:collisions, survey) == chart.collisions()
  expect lines(:helpers, survey) == chart.helpers()
}

fn all_but_stations(members: [Member], period: Span) -> List<Text> {
  survey = survey_of(members, period)
  Kind.all.flat_map(kind => lines(kind, survey)) + clocks(state_of(members), period)
}

test "listing some receptions again changes no report but STATIONS" (seed: u64) {
  world = random_world(seed, Conditions { ..busy, wrong_clocks: true, steady: each(false, true) })
  var rng = random.new(seed), members = world.members()
  for edit keeper in members {
    for edit log in keeper.logs {
      heard = log.heard.flat_map(it => List.filled(1 + rng.below(2) * rng.below(4), it))
      log = StationLog(log.span, log.clock_error, log.sent, heard, log.wander)
    }
  }

  period = each(timing.all_time, world.period)
  expect all_but_stations(members, period) == all_but_stations(world.members(), period)
}

test "the busy channels reach every grade, cause and trouble" {
  var words = Set<Text>()
  for seed in 0..200 {
    world = random_world(u64(seed), Conditions { ..busy, wrong_clocks: seed % 2 == 0 })
    survey = survey_of(world.members(), timing.all_time)
    for line in Kind.all.flat_map(kind => lines(kind, survey)) {
      words.add(line.words().list()[1])
      if line.ends_with("%") { words.add("a helper") }
    }
  }

  for grade in links.Grade.all { expect words.has(grade.name) }
  for cause in collisions.Cause.all { expect words.has(cause.name) }
  for trouble in helpers.Trouble.all { expect words.has(trouble.name) }
  expect words.has("a helper")
}
