import ./clubs { Member, member, survey_of }
import ./links { Tally }
import ./logs { Reception, StationLog, Transmission }
import ./model { Model, tally }
import ./sample_logs { call }
import ./timing { Span }
import ./used_logs
import ./worlds { clash, Conditions, random_world }

test "the map agrees with what really happened" (seed: u64) {
  world = random_world(seed, Conditions { steady: each(false, true) })
  survey = survey_of(world.members(), each(timing.all_time, world.period))
  bursts = world.fates.map(it => it.burst)
  for sender in world.stations {
    for receiver in world.stations {
      link = survey.link(sender, receiver) else continue
      expect link.strays == 0
      if not world.paths.has((sender, receiver)) {
        expect not link.grade().is_heard
        continue
      }

      // A station that was never heard can spoil a frame that seems to be in the clear.
      knows_all_rivals =
        world.paths.all(((from, to)) => { to != receiver or survey.grade(from, to).is_heard })

      if knows_all_rivals { expect link.clear.missed == 0 }

      own = bursts.filter(it => it.sender == sender)
      for other in world.stations {
        clashes = own.count(it => bursts.any(b => b.sender == other and clash(b.span, it.span)))
        expect link.together_with(other).chances <= clashes
      }
    }
  }
}

fn is_part_of(part: Tally, whole: Tally) -> Bool {
  part.missed <= whole.missed and part.chances - part.missed <= whole.chances - whole.missed
}

test "a period chooses which frames count, but doesn't change what they count as" (seed: u64) {
  world = random_world(seed, Conditions { fading: true, steady: each(false, true) })
  members = world.members()
  all_time = survey_of(members, timing.all_time)
  for part in survey_of(members, world.period).known_links() {
    whole = all_time.link(part.sender, part.receiver) else panic("all time includes the period")
    expect is_part_of(part.clear, whole.clear)
    expect is_part_of(part.overlapped, whole.overlapped)
    for other, together in part.together { expect is_part_of(together, whole.together_with(other)) }
  }
}

test "every count agrees with the plain model" (seed: u64, has_faults: Bool) {
  world = random_world(seed, Conditions {
    fading: has_faults,
    wrong_clocks: has_faults,
    outsider: has_faults,
    steady: each(false, true),
  })

  (all, period) = (world.members(), each(timing.all_time, world.period))
  (survey, model) = (survey_of(all, period), Model(all, period))
  for sender in model.members {
    for receiver in model.members.filter(it => it.callsign != sender.callsign) {
      // A station that has no logs near the period has no links.
      link = survey.link(sender.callsign, receiver.callsign)
        else Link { sender: sender.callsign, receiver: receiver.callsign }
      found = model.chances(sender, receiver)
      expect link.receptions == model.receptions(sender.callsign, receiver)
      expect (link.matched, link.strays) == model.confirmations(sender, receiver)
      expect link.clear == tally(found.filter(it => it.is_clear()))
      expect link.repeated == found.count(it => it.is_clear_but_repeated())
      expect link.overlapped == tally(found.filter(it => it.is_overlapped()))
      for other in all {
        expect link.together_with(other.callsign)
          == tally(found.filter(it => it.is_overlapped() and it.surely.has(other.callsign)))
      }
    }
  }
}

// ## Crowded logs
// These go over a test's limit on steps if each frame is compared with each log or entry near it.

const crowd = 50_000  // As many logs as a station may keep.

fn instant(at: timing.Time) -> Span { Span { start: at, end: at + 1 } }

test "a report isn't held up by many short logs with a poor clock" {
  short_logs = List.filled_by(crowd, i => StationLog(instant(i), timing.max_clock_error, [], []))
  frames = List.filled_by(crowd, i => Transmission { span: instant(i), frame: u32(i) })
  members = [
    member("A", [StationLog(Span { start: 0, end: crowd }, 0, frames, [])]),
    member("B", short_logs),
  ]
  expect survey_of(members, timing.all_time).known_links().is_empty()
}

type Habit = silent | sends | hears
data Stretch { has_short_logs: Bool, has_poor_clock: Bool, habit: Habit, has_one_checksum: Bool }

// It has an entry for each millisecond, unless it's silent.
fn Stretch.log(self, span: Span, other: Callsign) -> StationLog {
  var sent = List<Transmission>(), heard = List<Reception>()
  for at in span.start..span.end {
    frame = u32(if @has_one_checksum { 0 } else { at })
    match @habit {
      :silent => {}
      :sends => sent.push(Transmission { span: instant(at), frame })
      :hears => heard.push(Reception { sender: other, frame, at })
    }
  }

  StationLog(span, if @has_poor_clock { timing.max_clock_error } else { 0 }, sent, heard)
}

fn Stretch.logs(self, start: timing.Time, other: Callsign) -> List<StationLog> {
  if not @has_short_logs { return [@log(Span { start, end: start + crowd }, other)] }
  List.filled_by(crowd, i => @log(instant(start + i), other))
}

// Two stretches are more logs than the quota allows, so these don't go through the store.
fn crowded(name: Str, stretches: [Stretch; 2], other: Str) -> Station {
  logs = stretches[0].logs(0, call(other)) + stretches[1].logs(crowd, call(other))
  Station(call(name), logs.map(it => UsedLog(it, used_logs.as_sent(it))), timing.all_time, Set.of([
    call(other),
  ]))
}

test "a report finishes, however two stations crowd their logs" (a: [Stretch; 2], b: [Stretch; 2]) {
  survey = Survey([crowded("A", a, "B"), crowded("B", b, "A")])
  expect survey.link(call("A"), call("B"))?.receptions == crowd * b.count(it => it.habit is :hears)
}

// B's one long frame meets all of A's logs, and each of those disagrees with R's.
test "a report isn't held up by many logs that disagree" {
  whole = Span { start: 0, end: 2 * crowd }
  short_logs = List.filled_by(crowd, i => {
    StationLog(instant(1 + i), 0, [Transmission { span: instant(1 + i), frame: 1 }], [])
  })

  strays = List.filled_by(crowd, i => Reception { sender: call("A"), frame: 2, at: 1 + i })
  long_frame = Transmission { span: Span { start: 1, end: 1 + crowd }, frame: 3 }
  members = [
    member("A", short_logs),
    member("B", [StationLog(whole, 0, [long_frame], [])]),
    member("R", [StationLog(whole, 0, [], strays)]),
  ]
  link = survey_of(members, timing.all_time).link(call("B"), call("R")) else panic("both have logs")
  expect link.clear == Tally {} and link.overlapped == Tally {}
}

test "a report isn't held up by many outsiders, however poor the clock that logged them" {
  whole = Span { start: 0, end: crowd + 1 }
  frames = List.filled_by(crowd, i => Transmission { span: instant(i), frame: u32(i) })
  strangers = List.filled_by(crowd, i => Reception { sender: call(i.hex(6)), frame: 0, at: i })
  members = [
    member("A", [StationLog(whole, 0, frames, [])]),
    member("B", [StationLog(whole, timing.max_clock_error, [], strangers)]),
    member("R", [StationLog(whole, 0, [], strangers)]),
  ]
  link = survey_of(members, timing.all_time).link(call("A"), call("R")) else panic("both have logs")
  expect link.clear == Tally { chances: crowd, missed: crowd }
}

// Each of B's logs has a frame from A at its own start, so they're all set to the same moment.
fn stacked_logs(count: Size, length: Size, strangers_each: Size) -> List<Member> {
  from_a = Transmission { span: instant(199_999), frame: 1 }
  logs = List.filled_by(count, i => {
    start = 200_000 + i * length
    strangers = List.filled_by(strangers_each, n => {
      Reception { sender: call((i * strangers_each + n).hex(6)), frame: 0, at: start + 1 }
    })

    span = Span { start, end: start + length }
    heard = strangers + [Reception { sender: call("A"), frame: 1, at: start }]
    StationLog(span, timing.max_clock_error, [Transmission { span, frame: u32(i) }], heard, 0)
  })

  [member("A", [StationLog(Span { start: 0, end: 400_000 }, 0, [from_a], [])]), member("B", logs)]
}

test "a report isn't held up by many logs that are set to one moment, with many outsiders in it" {
  survey = survey_of(stacked_logs(count: 20_000, length: 2, strangers_each: 10), timing.all_time)
  link = survey.link(call("B"), call("A")) else panic("both have logs")
  expect link.clear == Tally { chances: 20_000, missed: 20_000 }
}

// Each of B's short logs lists a longer frame than the one before. An hour later, both stations
// send.
test "a report isn't held up by many logs whose frames are inside each other's" {
  nested = List.filled_by(crowd - 1, i => {
    frame = Transmission { span: Span { start: 200_000 - i, end: 300_000 + i }, frame: u32(i) }
    StationLog(instant(200_000 + i), 0, [frame], [])
  })

  later = Span { start: 3_600_000, end: 3_600_000 + 4 * crowd }
  frames = List.filled_by(later.end - later.start, i => {
    Transmission { span: instant(later.start + i), frame: u32(i) }
  })

  busy = StationLog(later, 0, frames, [])
  members = [member("A", [busy]), member("B", nested + [busy])]
  expect survey_of(members, timing.all_time).known_links().is_empty()
}

test "a report isn't held up by many frames that a reception could be" {
  span = Span { start: 0, end: 400_000 }
  checksums = each(1, crowd)
  frames = List.filled_by(crowd, i => Transmission {
    span: instant(200_000 + i),
    frame: u32(i % checksums),
  })

  heard = frames.map(it => Reception { sender: call("A"), frame: it.frame, at: it.span.end })
  members = [
    member("A", [StationLog(span, timing.max_clock_error, frames, [], 0)]),
    member("B", [StationLog(span, 0, [], heard)]),
  ]
  expect survey_of(members, timing.all_time).link(call("A"), call("B"))?.matched == crowd
}
