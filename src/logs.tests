import ./callsigns

const ann = callsigns.parse("K1ANN") else panic("it's a callsign")
const whole = Span { start: 100, end: 200 }

fn sent(start: Time, end: Time) -> Transmission {
  Transmission { span: Span { start, end }, frame: 1 }
}

fn heard(at: Time) -> Reception { Reception { sender: ann, frame: 1, at } }

test "the order of a log's entries doesn't matter" {
  expect StationLog(whole, 0, [sent(150, 200), sent(100, 150)], [heard(199), heard(100)])
    == StationLog(whole, 0, [sent(100, 150), sent(150, 200)], [heard(100), heard(199)])
}

test "every entry is inside its log" {
  expect StationLog(whole, 0, [each(sent(99, 110), sent(190, 201))], []) fails :outside
  expect StationLog(whole, 0, [], [each(heard(99), heard(200))]) fails :outside
}

test "a station sends one frame at a time" {
  expect StationLog(whole, 0, [sent(149, 160), sent(100, 150)], []) fails :doubled
  expect StationLog(whole, 0, [sent(100, 150), sent(100, 150)], []) fails :doubled
}
