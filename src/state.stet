// The saved logs, and the rules for changing them.
import server/saved_state
import server/store
import ./callsigns { Callsign }
import ./logs { StationLog }
import ./rejection { Rejection }
import ./timing { Span }

// How far the server's own clock may be behind, in milliseconds.
const server_clock_allowance = 60_000

// A log's key is its station and its start.
pub type State { logs: store.Table<(Callsign, Int), StationLog> = store.Table() }

pub State is store.Tables

pub const database = saved_state.Database<State>.new()

pub State is saved_state.Stored {
  fn rules(before: State, after: State, edit tx: saved_state.Tx) {
    each_time_once = after.logs.all_changes(before.logs, ((station, _), _, log) => {
      log is not some(added) or after.spans_overlapping(station, added.span) == [added.span]
    })

    tx.guard_rule("no two of a station's logs cover the same time", each_time_once)
  }
}

// The spans of the station's logs that overlap `span`, in order.
fn State.spans_overlapping(self, station: Callsign, span: Span) -> List<Span> {
  var found = List<Span>()
  for row in @logs.all().under(station).before((station, span.end)).reversed() {
    logged = row.value().span
    if not logged.overlaps(span) { break }
    found.push(logged)
  }

  found.reversed()
}

pub type Receipt = saved | duplicate

pub fn State.add_log(edit self, station: Callsign, log: StationLog, now: Moment) -> Receipt {
  if log.heard.any(it => it.sender == station) { fail Rejection.echo }

  key = (station, log.span.start)
  if @logs.get(key) == log { return :duplicate }

  // Otherwise the station would be charged with missing what hasn't been sent yet.
  if log.span.end > now.ms() + log.clock_error + server_clock_allowance { fail Rejection.future }
  if not @spans_overlapping(station, log.span).is_empty() { fail Rejection.overlap }
  @logs.insert(key, log)
  :saved
}
