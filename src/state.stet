// The saved logs, and the rules for changing them.
import server/saved_state
import server/store
import ./callsigns { Callsign }
import ./logs { StationLog }
import ./rejection { Rejection }
import ./timing { Span }

// How far the server's own clock may be behind, in milliseconds.
const server_clock_allowance = 60_000

// What one station may keep, so that it can't crowd out the others.
pub data Quota { logs: Size = 50_000, entries: Size = 2_000_000 }

type LogKey = (Callsign, Int)  // The station, and the log's start.

data LogIndexes { entries: store.Index<Callsign> }

LogIndexes is store.Indexes<LogKey, StationLog> {
  fn add_keys(edit self, key: LogKey, log: StationLog) {
    @entries.add_amount(key.0, log.entry_count())
  }
}

pub type State { logs: store.Table<LogKey, StationLog, store.InMemory, LogIndexes> = store.Table() }

pub State is store.Tables

pub fn State.new() -> State { State {} }

pub const database = saved_state.Database<State>.new()

pub State is saved_state.Stored {
  fn rules(before: State, after: State, edit tx: saved_state.Tx) {
    each_time_once = after.logs.all_changes(before.logs, ((station, _), _, log) => {
      log is not some(added) or after.spans_overlapping(station, added.span) == [added.span]
    })

    tx.guard_rule("no two of a station's logs cover the same time", each_time_once)
  }
}

// The spans of the station's logs that overlap `span`, in order.
fn State.spans_overlapping(self, station: Callsign, span: Span) -> List<Span> {
  var found = List<Span>()
  for row in @logs.all().under(station).before((station, span.end)).reversed() {
    logged = row.value().span
    if not logged.overlaps(span) { break }
    found.push(logged)
  }

  found.reversed()
}

pub type Receipt = saved | duplicate

pub fn State.add_log(
  edit self,
  station: Callsign,
  log: StationLog,
  now: Moment,
  quota: Quota = Quota {},
) -> Receipt {
  if log.heard.any(it => it.sender == station) { fail Rejection.echo }

  key = (station, log.span.start)
  if @logs.get(key) == log { return :duplicate }

  // Otherwise the station would be charged with missing what hasn't been sent yet.
  if log.span.end > now.ms() + log.clock_error + server_clock_allowance { fail Rejection.future }
  if not @spans_overlapping(station, log.span).is_empty() { fail Rejection.overlap }
  if @logs.count_under(station) >= quota.logs { fail Rejection.quota }
  if @entry_count(station) + log.entry_count() > quota.entries { fail Rejection.quota }

  @logs.insert(key, log)
  :saved
}

// Removes the station's logs that are wholly inside `span`, and returns how many there were.
pub fn State.forget(edit self, station: Callsign, span: Span) -> Size {
  inside = @spans_overlapping(station, span).filter(logged => span.encloses(logged))
  for logged in inside { @logs.remove((station, logged.start)) }
  inside.size
}

// The stations that have logs, in order.
pub fn State.stations(self) -> List<Callsign> {
  var found = List<Callsign>(), next = @logs.all().limit(1).keys()
  while next is [(station, _)] {
    found.push(station)
    next = @logs.all().after(station).limit(1).keys()
  }

  found
}

// Each station that has logs in `period`, with those logs cut to it.
pub fn State.logs_in(self, period: Span) -> List<(Callsign, List<StationLog>)> {
  @stations().filter_map(station => {
    cut_logs = @spans_overlapping(station, period).map(span => {
      @logs.read((station, span.start), log => log.cut_to(period)) else panic("it was just found")
    })

    if cut_logs.is_empty() { none } else { (station, cut_logs) }
  })
}

// `span` runs from the start of the first log to the end of the last.
pub data Holdings { logs: Int, entries: Size, span: Span }

pub fn State.holdings(self, station: Callsign) -> Holdings? {
  [first] = @logs.all().under(station).limit(1).map(row => row.value().span) else return none
  [last] = @logs.all().under(station).reversed().limit(1).map(row => row.value().span)
    else panic("there's a first log")
  Holdings {
    logs: @logs.count_under(station),
    entries: @entry_count(station),
    span: Span { start: first.start, end: last.end },
  }
}

fn State.entry_count(self, station: Callsign) -> Size { @logs.sum_by(it => it.entries, station) }
