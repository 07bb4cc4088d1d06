// The saved logs, and the rules for changing them.
import server/saved_state
import server/store
import ./callsigns { Callsign }
import ./logs { StationLog }
import ./memory { bytes_for, bytes_per_entry, bytes_per_log }
import ./rejection { Rejection }
import ./timing { Span }

// How far the server's own clock may be behind, in milliseconds.
const server_clock_allowance = 60_000

// How much may be saved. Each station has a quota, so that it can't crowd out the others.
pub data Limits {
  logs_per_station: Size = 50_000,
  entries_per_station: Size = 2_000_000,
  bytes_in_all: Int,
}

type LogKey = (Callsign, Int)  // The station, and the log's start.

// `bytes` has just one key, which is 0.
data LogIndexes { entries: store.Index<Callsign>, bytes: store.Index<Int> }

LogIndexes is store.Indexes<LogKey, StationLog> {
  fn add_keys(edit self, key: LogKey, log: StationLog) {
    @entries.add_amount(key.0, log.entry_count())
    @bytes.add_amount(0, bytes_for(log))
  }
}

pub type State { logs: store.Table<LogKey, StationLog, store.InMemory, LogIndexes> = store.Table() }

pub State is store.Tables

pub fn State.new() -> State { State {} }

pub const database = saved_state.Database<State>.new()

// The station's log that starts at `start`, if it has one.
pub spec fn State.log_at(self, station: Callsign, start: Int) -> StationLog? {
  @logs.row((station, start))
}

// Each log is kept under its start, and none of a station's logs overlap, so no time counts twice.
pub spec fn State.is_valid(self) -> Bool {
  every key: LogKey {
    if @logs.row(key) is some(log) {
      key.1 == log.span.start and log.has_heard_only_in_span() and every later: Int {
        if later > key.1 and @logs.row((key.0, later)) is not none { log.span.end <= later }
      }
    }
  }
}

pub proof fn new_state_is_valid() { claim State {}.is_valid() }

pub State is saved_state.Stored {
  fn rules(before: State, after: State, edit tx: saved_state.Tx) {
    // `all_changes` copies each log that's removed, and a full server has no memory for that.
    only_removes = after.only_removes_from(before)

    each_time_once = only_removes or after.logs.all_changes(before.logs, ((station, _), _, log) => {
      log is not some(added) or after.spans_overlapping(station, added.span) == [added.span]
    })

    tx.guard_rule("no two of a station's logs cover the same time", each_time_once)

    is_whole = only_removes or after.logs.all_changes(before.logs, (_, was, now) => {
      (was, now) is not (some(shorter), some(longer)) or longer.extends(shorter)
    })

    kept_whole = tx.keeps_rule("a saved log is only ever extended, or removed whole", is_whole)
    proved require kept_whole

    if not tx.skips_proof {
      proved require if before.is_valid() { after.is_valid() }
    }
  }
}

// Whether the change since `before` removed some logs, and neither added nor edited any.
inline fn State.only_removes_from(self, before: State) -> Bool {
  // Sizes come first, since they settle most changes without looking at a log.
  @logs.size() < before.logs.size() and not @has_new_or_edited_log(before)
}

// The store has no call that asks this. But `all_new_values` puts a test to just the rows that were
// added or edited, so a test that nothing passes shows whether there are any.
inline fn State.has_new_or_edited_log(self, before: State) -> Bool {
  not @logs.all_new_values(before.logs, log => log, _ => false)
}

spec fn State.has_overlapping(self, station: Callsign, span: Span, logged: Span) -> Bool {
  @log_at(station, logged.start) is some(log)
    and log.span == logged
    and logged.start < span.end
    and span.start < logged.end
}

// The spans of the station's logs that overlap `span`, in order.
pub fn State.spans_overlapping(self, station: Callsign, span: Span) -> List<Span> {
  claim if @is_valid() {
    every logged: Span {
      result.has(logged) == @has_overlapping(station, span, logged)
    }
  }

  var found = List<Span>()
  for row in @logs.all().under(station).before((station, span.end)).reversed() {
    invariant if @is_valid() {
      every logged: Span {
        found.has(logged)
          == (@has_overlapping(station, span, logged)
            and _rest.rows_left().get((station, logged.start)) is none)
      }
    }

    logged = row.read(log => log.span)
    if not logged.overlaps(span) { break }
    found.push(logged)
  }

  found.reversed()
}

// All that a station can ask to change.
pub type Change = add(StationLog) | forget(Span)

pub type Receipt = saved | extended | duplicate | forgot(Size)

// Every change comes through here, so these claims also cover any kind that's added later.
pub fn State.apply(
  edit self,
  station: Callsign,
  change: Change,
  now: Moment,
  limits: Limits,
) -> Receipt {
  claim if (old self).is_valid() { @is_valid() }
  claim if succeeds and change is :add(log) { @holds(station, log) }
  claim if fails or (change is :add(log) and (old self).holds(station, log)) {
    identical(self, old self)
  }

  // The only log that can appear is the one that was sent, under the station that sent it.
  claim every key: LogKey {
    if @logs.row(key) is some(log) and (old @logs).row(key) != log {
      key.0 == station and change is :add(sent) and sent == log
    }
  }

  // A log is never lost, unless its own station withdraws it. It may only grow.
  claim every key: LogKey {
    if (old self).is_valid() and (old @logs).row(key) is some(log) and @logs.row(key) != log {
      key.0 == station and match change {
        :add(longer) => @logs.row(key) == longer and longer.is_longer_copy_of(log)
        :forget(span) => span.start <= log.span.start and log.span.end <= span.end
      }
    }
  }

  // Whatever log is sent, no saved time or entry goes missing.
  claim every key: LogKey {
    if change is :add(_) and (old @logs).row(key) is some(log) {
      @logs.row(key) is some(kept)
        and kept.span.encloses(log.span)
        and (every it in log.sent { kept.sent.has(it) })
        and every it in log.heard { kept.heard.has(it) }
    }
  }

  // A fair request is carried out.
  claim if (old self).is_valid()
      and change is :add(log)
      and (old self).should_accept(station, log, now, limits) {
    succeeds
  }

  // However full the server is, a member can withdraw logs.
  claim if (old self).is_valid() and change is :forget(span) {
    succeeds and every log: StationLog {
      not (@holds(station, log) and span.start <= log.span.start and log.span.end <= span.end)
    }
  }

  match change {
    // allow(slow-guard): it's one more pass over a log that has just been parsed.
    :add(log) => @add_log(station, log, now, limits)
    :forget(span) => :forgot(@forget(station, span))
  }
}

// Whether the log is in order, or is just being sent again.
spec fn State.should_accept(
  self,
  station: Callsign,
  log: StationLog,
  now: Moment,
  limits: Limits,
) -> Bool {
  (every it in log.heard { it.sender != station })
    and (@holds(station, log)
      or (has_ended_by(log, now)
        and @overlaps_only_a_shorter_copy(station, log)
        and @has_room_for(station, log, limits)))
}

spec fn has_ended_by(log: StationLog, now: Moment) -> Bool {
  log.span.end <= now.ms() + log.clock_error + 60_000
}

spec fn State.overlaps_only_a_shorter_copy(self, station: Callsign, log: StationLog) -> Bool {
  (every logged: Span {
    logged.start == log.span.start or not @has_overlapping(station, log.span, logged)
  }) and if @log_at(station, log.span.start) is some(shorter) { log.is_longer_copy_of(shorter) }
}

spec fn State.has_room_for(self, station: Callsign, log: StationLog, limits: Limits) -> Bool {
  entries = @entry_count(station) + log.sent.size + log.heard.size
  bytes = @bytes_taken() + bytes_per_entry * (log.sent.size + log.heard.size)
  if @log_at(station, log.span.start) is some(shorter) {
    replaced = shorter.sent.size + shorter.heard.size
    entries - replaced <= limits.entries_per_station
      and bytes - bytes_per_entry * replaced <= limits.bytes_in_all
  } else {
    @logs.count_under(station) < limits.logs_per_station
      and entries <= limits.entries_per_station
      and bytes + bytes_per_log <= limits.bytes_in_all
  }
}

fn State.add_log(
  edit self,
  station: Callsign,
  log: StationLog,
  now: Moment,
  limits: Limits,
) -> Receipt {
  require log.has_heard_only_in_span()
  claim if (old self).is_valid() { @is_valid() }
  claim if succeeds { @log_at(station, log.span.start) == log }

  // It's added beside the others, or in place of one that it extends, or else nothing changes.
  claim if succeeds and result is not :duplicate {
    @logs.differs_only_at(old @logs, (station, log.span.start))
      and if (old self).log_at(station, log.span.start) is some(shorter) {
        result is :extended and log.is_longer_copy_of(shorter)
      } else {
        result is :saved
      }
  } else {
    identical(self, old self)
  }

  claim if (old self).is_valid() and (old self).should_accept(station, log, now, limits) {
    succeeds
  }

  if log.heard.any(it => it.sender == station) { fail Rejection.echo }

  key = (station, log.span.start)
  saved = @logs.get(key)
  if saved == log { return :duplicate }

  // Otherwise the station would be charged with missing what hasn't been sent yet.
  if log.span.end > now.ms() + log.clock_error + server_clock_allowance { fail Rejection.future }

  // A longer copy needs room only for the time and the entries that it adds.
  var added_span = log.span, added_entries: Int = log.entry_count()
  var added_bytes: Int = bytes_for(log)
  if saved is some(shorter) {
    if not log.extends(shorter) { fail Rejection.overlap }
    added_span = Span { start: shorter.span.end, end: log.span.end }
    added_entries -= shorter.entry_count()
    added_bytes -= bytes_for(shorter)
  }

  if not @spans_overlapping(station, added_span).is_empty() { fail Rejection.overlap }
  if saved is none and @logs.count_under(station) >= limits.logs_per_station {
    fail Rejection.quota
  }

  if @entry_count(station) + added_entries > limits.entries_per_station { fail Rejection.quota }
  if @bytes_taken() + added_bytes > limits.bytes_in_all { fail Rejection.full }

  @logs.put(key, log)
  if saved is none { :saved } else { :extended }
}

// Removes the station's logs that are wholly inside `span`, and returns how many there were.
fn State.forget(edit self, station: Callsign, span: Span) -> Size {
  claim every key: LogKey {
    @logs.row(key) == (old @logs).row(key) or (key.0 == station and @logs.row(key) is none)
  }

  claim if (old self).is_valid() {
    every start: Int {
      if (old self).log_at(station, start) is some(log) {
        (@log_at(station, start) is none) == (span.start <= start and log.span.end <= span.end)
      }
    }
  }

  inside = @spans_overlapping(station, span).filter(logged => span.encloses(logged))
  for logged in inside { @logs.remove((station, logged.start)) }
  inside.size
}

// The stations that have logs, in order.
pub fn State.stations(self) -> List<Callsign> {
  claim every key: LogKey { @logs.row(key) is none or result.has(key.0) }

  var found = List<Callsign>(), next = @logs.all().limit(1).keys()
  while next is [(station, _)] {
    invariant next.size <= 1
    invariant every key: LogKey {
      @logs.row(key) is none or found.has(key.0) or (next.size == 1 and next[0].0 <= key.0)
    }

    found.push(station)
    next = @logs.all().after(station).limit(1).keys()
  }

  found
}

// Whether it's one of the station's saved logs.
pub spec fn State.holds(self, station: Callsign, log: StationLog) -> Bool {
  @log_at(station, log.span.start) == log
}

// `span` comes from `spans_overlapping`.
pub fn State.read_log<T: Owned>(self, station: Callsign, span: Span, f: fn(StationLog) -> T) -> T {
  @logs.read((station, span.start), f) else panic("it was just found")
}

pub spec fn State.has_ever_logged(self, station: Callsign, sender: Callsign) -> Bool {
  any log: StationLog {
    @holds(station, log) and any it in log.heard { it.sender == sender }
  }
}

// The stations that any of its logs lists.
pub fn State.senders_heard(self, station: Callsign) -> Set<Callsign> {
  claim if @is_valid() {
    every sender: Callsign { result.has(sender) == @has_ever_logged(station, sender) }
  }

  var senders = Set<Callsign>()
  for row in @logs.all().under(station) {
    invariant if @is_valid() {
      every sender: Callsign {
        senders.has(sender) == any log: StationLog {
          @holds(station, log)
            and _rest.rows_left().get((station, log.span.start)) is none
            and any it in log.heard { it.sender == sender }
        }
      }
    }

    row.value().add_senders_to(edit senders)
  }

  senders
}

// `span` runs from the start of the first log to the end of the last.
pub data Holdings { logs: Int, entries: Size, span: Span }

pub fn State.holdings(self, station: Callsign) -> Holdings? {
  [first] =
    @logs.all().under(station).limit(1).map(row => row.read(log => log.span)) else return none
  [last] = @logs.all().under(station).reversed().limit(1).map(row => row.read(log => log.span))
    else panic("there's a first log")
  Holdings {
    logs: @logs.count_under(station),
    entries: @entry_count(station),
    span: Span { start: first.start, end: last.end },
  }
}

fn State.entry_count(self, station: Callsign) -> Size { @logs.sum_by(it => it.entries, station) }

fn State.bytes_taken(self) -> Size { @logs.sum_by(it => it.bytes, 0) }
