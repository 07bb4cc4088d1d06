import ./callsigns
import ./logs { Reception, StationLog, Transmission }
import ./timing { Time }

const ann = callsigns.parse("K1ANN") else panic("it's a callsign")
const bob = callsigns.parse("K1BOB") else panic("it's a callsign")

// With the 20 ms of Bob's logs, the slack is 30 ms.
const from_ann = Frame {
  sender: ann,
  log_start: 0,
  id: 7,
  span: Span { start: 1000, end: 2000 },
  clock_error: 10,
}

fn log_of(
  start: Time,
  end: Time,
  sent: [(Time, Time)] = [],
  heard: [Time] = [],
  error: ClockError = 20,
) -> StationLog {
  StationLog(
    Span { start, end },
    error,
    sent.map(it => Transmission { span: Span { start: it.0, end: it.1 }, frame: 9 }),
    heard.map(at => Reception { sender: ann, frame: 7, at }),
  )
}

fn station(callsign: Callsign, logs: List<StationLog>) -> Station {
  Station(callsign, logs.map(it => UsedLog(it)), timing.all_time, Set())
}

fn at_bob(logs: List<StationLog>) -> Outcome { station(bob, logs).outcome(from_ann) }

test "a frame is heard if it's logged at its end, give or take the slack" {
  expect at_bob([log_of(0, 9000, heard: [each(1970, 2000, 2030)])]) == :heard
  expect at_bob([log_of(0, 9000, heard: [1969, 2031])]) == :missed
}

test "another frame, or another sender's, doesn't count" {
  frame = each(
    Frame { ..from_ann, id: 6 },
    Frame { ..from_ann, id: 8 },
    Frame { ..from_ann, sender: bob },
  )
  expect station(bob, [log_of(0, 9000, heard: [2000])]).outcome(frame) == :missed
}

test "a receiver that may have been off for any of a frame doesn't miss it" {
  expect at_bob([log_of(970, 2031)]) == :missed
  expect at_bob([]) == :off
  expect at_bob([each(log_of(971, 9000), log_of(0, 2030), log_of(0, 500), log_of(3000, 9000))])
    == :off
  expect at_bob([log_of(0, 1400), log_of(1600, 9000)]) == :off
}

test "a receiver that may have been transmitting doesn't miss a frame" {
  expect at_bob([log_of(0, 9000, sent: [(500, 970), (2030, 2500)])]) == :missed
  expect at_bob([log_of(0, 9000, sent: [each((500, 971), (2029, 2500), (1400, 1401), (0, 9000))])])
    == :transmitting
}

test "a transmission in a neighboring log counts, by that log's clock error" {
  expect at_bob([log_of(0, 600, sent: [(400, 600)], error: 500), log_of(600, 9000)])
    == :transmitting
}

test "a frame that a neighboring log may list isn't a miss" {
  (at, expected) = each((489, Outcome.missed), (490, Outcome.misplaced))
  expect at_bob([log_of(0, 600, heard: [at], error: 1500), log_of(600, 9000)]) == expected
  expect at_bob([log_of(0, 3000), log_of(3000, 9000, heard: [4000 - at], error: 1500)]) == expected
}

test "an overlap is certain only if no clock error could undo it" {
  (sent, expected) = each(
    ((500, 970), Overlap.apart),
    ((500, 971), Overlap.possible),
    ((500, 1030), Overlap.possible),
    ((500, 1031), Overlap.certain([0])),
    ((1969, 2500), Overlap.certain([0])),
    ((1970, 2500), Overlap.possible),
    ((2030, 2500), Overlap.apart),
  )
  expect station(bob, [log_of(0, 9000, sent: [sent])]).overlap(from_ann) == expected
}

test "a retry is judged by itself, unless a reception could be of either copy" {
  sender = station(ann, [
    log_of(0, 5000, sent: [(100, 200), (900, 1000)]),
    log_of(5000, 9000, sent: [(5000, 5100)]),
  ])
  expect sender.frames().map(frame => frame.repeat_gap) == [760, 760, 4060]

  receiver = station(bob, [log_of(0, 9000, heard: [2030])])
  expect receiver.outcome(Frame { ..from_ann, repeat_gap: 41 }) == :heard
  expect receiver.outcome(Frame { ..from_ann, repeat_gap: 40 }) == :repeated
}

test "a reception could be of a copy in a log with a worse clock, even past a nearer copy" {
  sender = station(ann, [
    log_of(0, 5000, sent: [(2900, 3000)], error: 2000),
    log_of(5000, 9000, sent: [(5000, 5100), (6900, 7000), (8000, 8100)]),
    log_of(9000, 20_000, sent: [(14_900, 15_000)], error: 7000),
  ])
  expect sender.frames().map(frame => frame.repeat_gap) == [80, 80, 980, -120, -120]
}
