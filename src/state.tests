import ./clubs { member, roomy, state_of, today }
import ./reports
import ./sample_logs { ann, bob, log, ms, ticks }
import ./worlds { Conditions, random_world }

// A log with this many entries at its start.
fn log_with(entries: Size, span: Span) -> StationLog {
  log(ticks("K1ANN", List.filled_by(entries, i => span.start + i + 1)), span: span)
}

test "a station's quota is its own, and withdrawing logs frees it" {
  quota = Limits { ..roomy, logs_per_station: 2, entries_per_station: 5 }
  var state = State {}
  expect state.add_log(ann, log_with(4, ms(0, 10)), today, quota) == :saved
  expect state.add_log(ann, log_with(2, ms(10, 20)), today, quota) fails :quota
  expect state.add_log(ann, log_with(1, ms(10, 20)), today, quota) == :saved
  expect state.add_log(ann, log_with(0, ms(20, 30)), today, quota) fails :quota
  expect state.add_log(ann, log_with(1, ms(10, 20)), today, quota) == :duplicate
  expect state.add_log(bob, log_with(5, ms(0, 10)), today, quota) == :saved

  expect state.forget(ann, Span { start: 0, end: 10 }) == 1
  expect state.add_log(ann, log_with(4, ms(20, 30)), today, quota) == :saved
}

test "an extended log counts against the quota in place of the shorter one" {
  quota = Limits { ..roomy, logs_per_station: 2, entries_per_station: 5 }
  var state = State {}
  expect state.add_log(ann, log_with(1, ms(0, 10)), today, quota) == :saved
  expect state.add_log(ann, log_with(3, ms(10, 20)), today, quota) == :saved
  expect state.add_log(ann, log_with(5, ms(10, 30)), today, quota) fails :quota
  expect state.add_log(ann, log_with(4, ms(10, 30)), today, quota) == :extended
  expect state.add_log(ann, log_with(4, ms(10, 40)), today, quota) == :extended
  expect state.add_log(ann, log_with(0, ms(40, 50)), today, quota) fails :quota
  expect state.holdings(ann) == Holdings { logs: 2, entries: 5, span: Span { start: 0, end: 40 } }
}

test "all the stations share the room, and withdrawing logs frees it" {
  room = Limits { bytes_in_all: 2 * bytes_per_log + 5 * bytes_per_entry }
  var state = State {}
  expect state.apply(ann, :add(log_with(3, ms(0, 10))), today, room) == :saved
  expect state.apply(bob, :add(log_with(3, ms(0, 10))), today, room) fails :full
  expect state.apply(bob, :add(log_with(1, ms(0, 10))), today, room) == :saved
  expect state.apply(bob, :add(log_with(0, ms(10, 20))), today, room) fails :full
  expect state.apply(bob, :add(log_with(3, ms(0, 20))), today, room) fails :full
  expect state.apply(bob, :add(log_with(2, ms(0, 20))), today, room) == :extended

  no_room = Limits { bytes_in_all: 0 }
  expect state.apply(bob, :add(log_with(2, ms(0, 20))), today, no_room) == :duplicate
  expect state.apply(ann, :forget(timing.all_time), today, no_room) == :forgot(1)
  expect state.apply(bob, :add(log_with(3, ms(20, 30))), today, room) == :saved
}

test "only logs that are wholly inside the span are withdrawn" {
  var state = State {}
  for start in [0, 10, 20, 30] {
    _ = state.add_log(ann, log_with(0, ms(start, start + 10)), today, roomy)
  }

  expect state.forget(ann, Span { start: 1, end: 39 }) == 2
  expect state.holdings(ann) == Holdings { logs: 2, entries: 0, span: Span { start: 0, end: 40 } }
}

// Whether the store's own rules let Ann's logs change in that way, whatever code made the change.
fn store_allows(saved: [StationLog], put: [StationLog] = [], removed: [Int] = []) -> Bool {
  before = state_of([member("K1ANN", saved)])
  var after = copy before, tx = saved_state.fake_tx("", today)
  for start in removed { after.logs.remove((ann, start)) }
  for it in put { after.logs.put((ann, it.span.start), it) }
  saved_state.run_rules(before, after, edit tx)
  tx.broken_rule is none
}

test "the store refuses overlapping logs, whatever adds them" {
  (start, end, is_allowed) = each((0, 10, true), (0, 11, false), (19, 30, false), (20, 30, true))
  expect store_allows([log_with(0, ms(10, 20))], put: [log_with(0, ms(start, end))]) == is_allowed
}

test "the store lets a log grow, but not lose an entry or reach into the next" {
  saved = [log_with(2, ms(10, 20)), log_with(2, ms(30, 40))]
  (end, entries, is_allowed) =
    each((21, 2, true), (30, 3, true), (31, 2, false), (30, 1, false), (19, 2, false))
  expect store_allows(saved, put: [log_with(entries, ms(10, end))]) == is_allowed
}

test "the store refuses to edit a saved log, but lets it be removed" {
  saved = [log_with(2, ms(10, 20))]
  expect not store_allows(saved, put: [log_with(1, ms(10, 20))])
  expect store_allows(saved, removed: [10])
}

test "the store still checks a change that also removes logs" {
  saved = [10, 30, 50, 70].map(start => log_with(2, ms(start, start + 10)))
  wrong = each(log_with(0, ms(15, 25)), log_with(1, ms(10, 20)))
  expect not store_allows(saved, put: [wrong], removed: [50, 70])
}

// What a forwarder would have sent of it at `end`.
fn copy_until(log: StationLog, end: timing.Time) -> StationLog {
  StationLog(
    Span { start: log.span.start, end },
    log.clock_error,
    log.sent.filter(it => it.span.start < end),
    log.heard.filter(it => it.at < end),
    log.wander,
  )
}

// The reports read nothing but the saved logs, so they're the same too.
test "logs that are sent as they grow end up as if they'd been sent once" (seed: u64) {
  members = random_world(seed, Conditions { steady: true }).members()
  var state = State {}
  for third in 1..=3 {
    for member in members {
      for log in member.logs {
        end = log.span.start + (log.span.end - log.span.start) * third / 3
        expect state.apply(member.callsign, :add(copy_until(log, end)), today, roomy)
          == if third == 1 { :saved } else { :extended }
      }
    }
  }

  for member in members {
    for log in member.logs {
      expect state.logs.get((member.callsign, log.span.start)) == log
    }
  }

  expect reports.stations(state) == reports.stations(state_of(members))
}
