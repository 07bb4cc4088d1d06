import ./sample_logs { used_log }

test "a log is cut to a period, but never through a transmission" {
  log = used_log(100, 200, [(100, 110), (120, 140), (170, 190)], [119, 150, 190])
  expect log.cut_to(Span { start: 0, end: 900 }, :everything) == log
  expect log.cut_to(Span { start: 130, end: 180 }, :everything)
    == used_log(100, 200, [(120, 140), (170, 190)], [150])
  expect log.cut_to(Span { start: 140, end: 150 }, :everything) == used_log(100, 200, [], [])
  expect log.cut_to(Span { start: 190, end: 900 }, :everything) == used_log(100, 200, [], [190])
}

test "a log can be cut to just its transmissions, even if the period holds all of it" {
  log = used_log(100, 200, [(120, 140)], [150])
  period = each(Span { start: 0, end: 900 }, Span { start: 130, end: 180 })
  expect log.cut_to(period, :transmissions) == used_log(100, 200, [(120, 140)])
}

test "a set log keeps every entry, and covers what its two spans share" {
  (fast, start, end) = each((30, 100, 170), (-30, 130, 200), (100, 100, 100), (-500, 600, 200))
  log = used_log(100, 200, [(100, 110), (190, 200)], [100, 199], fast: fast)
  expect log.sent.map(it => (it.span.start + fast, it.span.end + fast)) == [(100, 110), (190, 200)]
  expect log.heard.map(it => it.at + fast) == [100, 199]
  expect (log.covered_start(), log.covered_end()) == (start, end)
}

test "a set log is cut by its moved times, even if they're before 1970" {
  log = used_log(100, 200, [(100, 110), (190, 200)], [100, 199], fast: 150)
  expect log.cut_to(timing.all_time, :everything) == log
  expect log.cut_to(Span { start: 0, end: 900 }, :everything)
    == used_log(100, 200, [(190, 200)], [199], fast: 150)
}
