import ./sample_logs { ann, bob, sample_frame, used_log }

// With the 20 ms of Bob's logs, the slack is 30 ms.
const from_ann = Frame {
  sender: ann,
  log_start: 0,
  id: sample_frame,
  span: Span { start: 1000, end: 2000 },
  clock_error: 10,
}

fn station(callsign: Callsign, logs: List<UsedLog>) -> Station {
  Station(callsign, logs, timing.all_time, Set())
}

fn at_bob(logs: List<UsedLog>) -> Outcome { station(bob, logs).outcome(from_ann) }

test "a frame is heard if it's logged at its end, give or take the slack" {
  expect at_bob([used_log(0, 9000, heard: [each(1970, 2000, 2030)])]) == :heard
  expect at_bob([used_log(0, 9000, heard: [1969, 2031])]) == :missed
}

test "another frame, or another sender's, doesn't count" {
  frame = each(
    Frame { ..from_ann, id: sample_frame - 1 },
    Frame { ..from_ann, id: sample_frame + 1 },
    Frame { ..from_ann, sender: bob },
  )
  expect station(bob, [used_log(0, 9000, heard: [2000])]).outcome(frame) == :missed
}

test "a receiver that may have been off for any of a frame doesn't miss it" {
  expect at_bob([used_log(970, 2031)]) == :missed
  expect at_bob([]) == :off
  expect at_bob([
    each(used_log(971, 9000), used_log(0, 2030), used_log(0, 500), used_log(3000, 9000)),
  ]) == :off
  expect at_bob([used_log(0, 1400), used_log(1600, 9000)]) == :off
}

test "a receiver that may have been transmitting doesn't miss a frame" {
  expect at_bob([used_log(0, 9000, sent: [(500, 970), (2030, 2500)])]) == :missed
  expect at_bob([
    used_log(0, 9000, sent: [each((500, 971), (2029, 2500), (1400, 1401), (0, 9000))]),
  ]) == :transmitting
}

test "a transmission in a neighboring log counts, by that log's clock error" {
  expect at_bob([used_log(0, 600, sent: [(400, 600)], error: 500), used_log(600, 9000)])
    == :transmitting
}

test "a frame that a neighboring log may list isn't a miss" {
  (at, expected) = each((489, Outcome.missed), (490, Outcome.misplaced))
  expect at_bob([used_log(0, 600, heard: [at], error: 1500), used_log(600, 9000)]) == expected
  expect at_bob([used_log(0, 3000), used_log(3000, 9000, heard: [4000 - at], error: 1500)])
    == expected
}

test "an overlap is certain only if no clock error could undo it" {
  (sent, expected) = each(
    ((500, 970), Overlap.apart),
    ((500, 971), Overlap.possible),
    ((500, 1030), Overlap.possible),
    ((500, 1031), Overlap.certain([0])),
    ((1969, 2500), Overlap.certain([0])),
    ((1970, 2500), Overlap.possible),
    ((2030, 2500), Overlap.apart),
  )
  expect station(bob, [used_log(0, 9000, sent: [sent])]).overlap(from_ann) == expected
}

test "a retry is judged by itself, unless a reception could be of either copy" {
  sender = station(ann, [
    used_log(0, 5000, sent: [(100, 200), (900, 1000)]),
    used_log(5000, 9000, sent: [(5000, 5100)]),
  ])
  expect sender.frames().map(frame => frame.repeat_gap) == [760, 760, 4060]

  receiver = station(bob, [used_log(0, 9000, heard: [2030])])
  expect receiver.outcome(Frame { ..from_ann, repeat_gap: 41 }) == :heard
  expect receiver.outcome(Frame { ..from_ann, repeat_gap: 40 }) == :repeated
}

test "a reception could be of a copy in a log with a worse clock, even past a nearer copy" {
  sender = station(ann, [
    used_log(0, 5000, sent: [(2900, 3000)], error: 2000),
    used_log(5000, 9000, sent: [(5000, 5100), (6900, 7000), (8000, 8100)]),
    used_log(9000, 20_000, sent: [(14_900, 15_000)], error: 7000),
  ])
  expect sender.frames().map(frame => frame.repeat_gap) == [80, 80, 980, -120, -120]
}

// ## Logs that are set

test "a set log covers only the part of its moved span that's inside its saved one" {
  expect at_bob([used_log(970, 5031, fast: 3000)]) == :missed
  expect at_bob([each(used_log(971, 5031, fast: 3000), used_log(970, 5030, fast: 3000))]) == :off
  expect at_bob([used_log(470, 2031, fast: -500)]) == :missed
  expect at_bob([each(used_log(471, 2031, fast: -500), used_log(470, 2030, fast: -500))]) == :off
}

test "entries that are moved out of their log still count, even if it covers nothing" {
  first = used_log(0, 5000)
  expect at_bob([first, used_log(5000, 5200, sent: [(5000, 5100)], fast: 3500)]) == :transmitting
  expect at_bob([first, used_log(5000, 5200, heard: [5100], fast: 3100)]) == :misplaced

  logs = [
    used_log(0, 5000, sent: [(0, 100), (1200, 1300), (4000, 4100)]),
    used_log(5000, 5200, sent: [(5000, 5100)], fast: 4500),
    used_log(5200, 5400, sent: [(5200, 5300)], fast: 3500),
  ]
  expect station(bob, logs).overlap(from_ann) is :certain(starts) and starts.sorted() == [0, 5200]
}

test "a copy is as near as the moved times say, whichever log came first" {
  sender = station(ann, [
    used_log(0, 5000, sent: [(4900, 5000)]),
    used_log(5000, 9000, sent: [(5000, 5100), (8000, 8100)], fast: 3000),
  ])
  expect sender.frames().map(frame => frame.repeat_gap) == [60, 2860, 60]
}
