// Runs a report without letting it crowd out the other members. It waits for its station's turn and
// then for the server's, gets a share of the memory, and is worked out on another core.
import cores
import tasks
import server/listener { Connection }
import server/slots
import ./callsigns { Callsign }
import ./excerpts { Excerpt }
import ./memory { ReportShare }
import ./protocol { listing }
import ./rejection { Rejection }
import ./reports { Report }
import ./state { database }
import ./survey { Survey }
import ./timing { Span }

// It applies to each wait for a turn, and then to the report itself.
const time_limit = 2m

// There's one `ReportShare` for each.
const max_at_once = 2

// A station's reports go one at a time, and each has to be sent before the next starts. So it has
// one place in the line for reports, and one reply in memory, however slowly it reads.
pub fn send_in_stations_turn(
  edit connection: Connection,
  station: Callsign,
  report: Report,
  period: Span,
) {
  connection.flush()
  sent = slots.run_when_free("reports for {station}", () => 1, time_limit, () => {
    connection.send(run_in_servers_turn(report, period))
  })

  if sent is none { fail Rejection.busy }
}

fn run_in_servers_turn(report: Report, period: Span) -> Text {
  reply = slots.run_when_free("reports", () => max_at_once, time_limit, () => {
    tasks.limit_waits(time_limit, () => run_in_either_share(report, period))
  })

  reply else fail Rejection.busy
}

// One report at a time has the large share, and another may run beside it in the small one. If
// that's too little, it waits for the large share, so nobody's report gets another's refused.
fn run_in_either_share(report: Report, period: Span) -> Text {
  run_if_large_share_is_free(report, period, wait: 0s)
    else run_if_it_fits(:small, report, period)
    else run_if_large_share_is_free(report, period, wait: time_limit)
    else fail Rejection.busy
}

fn run_if_large_share_is_free(report: Report, period: Span, wait: Duration) -> Text? {
  slots.run_when_free("large report", () => 1, wait, () => {
    run_if_it_fits(:large, report, period) else fail Rejection.busy
  })
}

fn run_if_it_fits(share: ReportShare, report: Report, period: Span) -> Text? {
  limits = tasks.Limits { memory: memory.room_for_report(share) }
  tasks.isolated(limits, () => work_out(report, period)) catch tasks.StopReport(stop) {
    if stop.reason is :panic { panic("a report only panics on a bug") }
    if stop.reason is :memory { return none }
    fail Rejection.busy
  }
}

fn work_out(report: Report, period: Span) -> Text {
  reply = match report {
    :clocks => {
      state = database.state()
      cores.compute(() => listing(reports.clocks(state, period)))
    }
    :survey(kind) => {
      // Work that reads the store can't move to another thread, so the logs are copied out first.
      excerpt = copy_logs(period) else fail Rejection.busy
      cores.compute(() => listing(reports.lines(kind, Survey(excerpt.stations()))))
    }
  }

  reply else fail Rejection.busy
}

fn copy_logs(period: Span) -> Frozen<Excerpt>? {
  state = database.state()
  cores.compute(() => Frozen.of(Excerpt(state, period)))
}
