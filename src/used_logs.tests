import ./channel { call }
import ./timing { Time }

const whole = Span { start: 100, end: 200 }

fn log_of(sent: [(Time, Time)], heard: [Time]) -> StationLog {
  StationLog(
    whole,
    5,
    sent.map(((start, end)) => Transmission { span: Span { start, end }, frame: 1 }),
    heard.map(at => Reception { sender: call("K1ANN"), frame: 1, at }),
  )
}

test "a log is cut to a period, but never through a transmission" {
  log = UsedLog(log_of([(100, 110), (120, 140), (170, 190)], [119, 150, 190]))
  expect log.cut_to(Span { start: 0, end: 900 }) == log
  expect log.cut_to(Span { start: 130, end: 180 })
    == UsedLog(log_of([(120, 140), (170, 190)], [150]))
  expect log.cut_to(Span { start: 140, end: 150 }) == UsedLog(log_of([], []))
  expect log.cut_to(Span { start: 190, end: 900 }) == UsedLog(log_of([], [190]))
}
