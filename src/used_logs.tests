import ./sample_logs { call }
import ./timing { Time }

const whole = Span { start: 100, end: 200 }

fn log_of(sent: [(Time, Time)], heard: [Time], fast: Offset = 0) -> UsedLog {
  saved = StationLog(
    whole,
    5,
    sent.map(((start, end)) => Transmission { span: Span { start, end }, frame: 1 }),
    heard.map(at => Reception { sender: call("K1ANN"), frame: 1, at }),
  )
  UsedLog(saved, Setting { fast, clock_error: 1 })
}

test "a log is cut to a period, but never through a transmission" {
  log = log_of([(100, 110), (120, 140), (170, 190)], [119, 150, 190])
  expect log.cut_to(Span { start: 0, end: 900 }) == log
  expect log.cut_to(Span { start: 130, end: 180 }) == log_of([(120, 140), (170, 190)], [150])
  expect log.cut_to(Span { start: 140, end: 150 }) == log_of([], [])
  expect log.cut_to(Span { start: 190, end: 900 }) == log_of([], [190])
}

test "a set log keeps every entry, and covers what its two spans share" {
  (fast, start, end) = each((30, 100, 170), (-30, 130, 200), (100, 100, 100), (-500, 600, 200))
  log = log_of([(100, 110), (190, 200)], [100, 199], fast)
  expect log.sent.map(it => (it.span.start + fast, it.span.end + fast)) == [(100, 110), (190, 200)]
  expect log.heard.map(it => it.at + fast) == [100, 199]
  expect (log.covered_start(), log.covered_end()) == (start, end)
}

test "a set log is cut by its moved times, even if they're before 1970" {
  log = log_of([(100, 110), (190, 200)], [100, 199], fast: 150)
  expect log.cut_to(timing.all_time) == log
  expect log.cut_to(Span { start: 0, end: 900 }) == log_of([(190, 200)], [199], fast: 150)
}
