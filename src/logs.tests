import ./sample_logs { ann }

const whole = Span { start: 100, end: 200 }

fn sent(start: Time, end: Time) -> Transmission {
  Transmission { span: Span { start, end }, frame: 1 }
}

fn heard(at: Time) -> Reception { Reception { sender: ann, frame: 1, at } }

test "the order of a log's entries doesn't matter" {
  expect StationLog(whole, 0, [sent(150, 200), sent(100, 150)], [heard(199), heard(100)])
    == StationLog(whole, 0, [sent(100, 150), sent(150, 200)], [heard(100), heard(199)])
}

test "some part of every entry is inside its log" {
  expect StationLog(whole, 0, [each(sent(99, 101), sent(199, 201), sent(0, 600_000))], []).sent.size
    == 1
  expect StationLog(whole, 0, [each(sent(90, 100), sent(200, 201))], []) fails :outside
  expect StationLog(whole, 0, [], [each(heard(99), heard(200))]) fails :outside
}

test "a station sends one frame at a time" {
  expect StationLog(whole, 0, [sent(149, 160), sent(100, 150)], []) fails :doubled
  expect StationLog(whole, 0, [sent(100, 150), sent(100, 150)], []) fails :doubled
}

const longer = Span { start: 100, end: 201 }

test "a longer copy has the same start, clock error and wander, and a later end" {
  wander = each(none, some(5))
  shorter = StationLog(whole, 20, [], [], wander)
  expect StationLog(longer, 20, [], [], wander).extends(shorter)

  (start, end) = each((100, 200), (100, 199), (99, 201), (101, 201))
  expect not StationLog(Span { start, end }, 20, [], [], wander).extends(shorter)
  expect not StationLog(longer, each(19, 21), [], [], wander).extends(shorter)

  other_wander = each(none, some(0), some(5))
  expect StationLog(longer, 20, [], [], other_wander).extends(shorter) == (other_wander == wander)
}

test "a longer copy may add entries anywhere, but can't drop or alter one" {
  (own, others) = ([sent(110, 120), sent(150, 160)], [heard(130), heard(130)])
  shorter = StationLog(whole, 0, own, others)
  expect StationLog(
    longer,
    0,
    [sent(195, 201), sent(150, 160), sent(120, 125), sent(110, 120), sent(100, 101)],
    [heard(200), heard(130), heard(130), heard(130), heard(100)],
  ).extends(shorter)

  second = each(sent(195, 201), sent(150, 161), Transmission { ..sent(150, 160), frame: 2 })
  expect not StationLog(longer, 0, [sent(110, 120), second], others).extends(shorter)
  expect not StationLog(longer, 0, own, [heard(130), heard(each(129, 131))]).extends(shorter)
  expect not StationLog(longer, 0, [], []).extends(shorter)
}
