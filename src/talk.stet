// Handles one connection. A change gets its reply only once it's on disk.
import error
import net
import tasks
import server/config
import server/listener { Connection }
import server/rules
import server/saved_state
import server/slots
import ./callsigns { Callsign }
import ./logs { Reception, StationLog, Transmission }
import ./members
import ./memory
import ./protocol { listing, SyntaxError }
import ./rejection { Rejection }
import ./reporting
import ./reports
import ./state { Change, database, Receipt, State }
import ./timing { ClockError, Span }

const max_line_size = 256
const max_entries_per_log = 200_000
const max_tries_per_change = 3

// Each can hold an unfinished log, so this bounds a station's share of the memory too.
const station_connections = slots.Limit { name: "connections", max_per_key: 16 }

pub const options: listener.Options = listener.Options {
  idle_timeout: 15m,
  read_timeout: 1m,
  shutdown_timeout: 4s,
  files_per_connection: 0,
  memory_per_connection: memory.bytes_per_connection,
}

pub fn handle_connection(edit connection: Connection, tokens: config.Tokens) {
  var line_number = 0
  converse(edit connection, edit line_number, tokens) catch SyntaxError(e) {
    // This closes the connection, so that the rest of a log is never taken for commands.
    connection.send("ERR syntax line {line_number}: {e.problem}\n")
  }
}

fn converse(edit connection: Connection, edit line_number: Int, tokens: config.Tokens) {
  // Nobody can send or withdraw another station's logs.
  claim before save(by, _) { members.admit returned :admitted(by) }
  claim members.admit.calls.size <= 1

  connection.mark_idle()
  token = protocol.parse_login(next_line(edit connection, edit line_number))
  station = match members.admit(connection.socket, token, tokens) {
    :admitted(callsign) => callsign
    :wrong_token => return connection.send("ERR token no station has that token\n")
    :try_later => return connection.send("ERR busy try again later\n")
  }

  served = slots.try_run(station_connections, "{station}", () => {
    connection.send("OK {station}\n")
    answer_requests(edit connection, edit line_number, station)
  })

  if served is none {
    connection.send("ERR busy your station has too many connections open\n")
  }
}

fn answer_requests(edit connection: Connection, edit line_number: Int, station: Callsign) {
  loop {
    connection.mark_idle()  // A shutdown doesn't wait for a connection that is between requests.
    answer_request(edit connection, edit line_number, station) catch Rejection(reason) {
      connection.send("ERR {reason.name} {reason.advice}\n")
    }
  }
}

fn answer_request(edit connection: Connection, edit line_number: Int, station: Callsign) {
  claim before confirmation(receipt) { save returned receipt }

  match protocol.parse_request(next_line(edit connection, edit line_number)) {
    :begin_log(span, clock_error, wander) => {
      log = read_log(edit connection, edit line_number, span, clock_error, wander)
      connection.send(confirmation(save(station, :add(log))))
    }
    :forget(span) => connection.send(confirmation(save(station, :forget(span))))
    :stations => connection.send(listing(reports.stations(database.state())))
    :report(report, period) =>
      reporting.send_in_stations_turn(edit connection, station, report, period)
  }
}

fn confirmation(receipt: Receipt) -> Text {
  match receipt {
    :saved => "OK saved\n"
    :extended => "OK extended\n"
    :duplicate => "OK duplicate\n"
    :forgot(count) => "OK {count}\n"
  }
}

// Returns only once the change is on disk.
fn save(station: Callsign, change: Change) -> Receipt {
  claim if succeeds {
    any saved_state.Database<State>.change<Receipt>(_, _, _) returned receipt { receipt == result }
  }

  claim before State.apply(_, by, made, _, _) { by == station and made == change }

  // The store tidies its files as part of a change. In a folder that's too full for the memory
  // limit, that stops two changes before the store gives it up.
  for _ in 0..max_tries_per_change {
    return tasks.isolated(() => commit(station, change)) catch tasks.StopReport(stop) {
      if stop.reason is :panic { panic("a change only panics on a bug") }
      if stop.reason is :memory and not stop.had_side_effect { continue }
      fail Rejection.down
    }
  }

  fail if change is :add(_) { Rejection.full } else { Rejection.down }
}

fn commit(station: Callsign, change: Change) -> Receipt {
  room = memory.room_for_logs()
  database.change(
    rules.no_caller(),
    (state, tx) => state.apply(station, change, tx.now, room),
  ) catch error.Error(e) {
    Log.line("can't save a change: {e}")
    fail Rejection.down
  }
}

// Reads the lines that follow LOG.
fn read_log(
  edit connection: Connection,
  edit line_number: Int,
  span: Span,
  clock_error: ClockError,
  wander: ClockError?,
) -> StationLog {
  var sent = List<Transmission>(), heard = List<Reception>(), has_room = true
  for count in 1..=max_entries_per_log + 1 {
    match protocol.parse_log_line(next_line(edit connection, edit line_number)) {
      :sent(transmission) => if has_room { sent.push(transmission) }
      :heard(reception) => if has_room { heard.push(reception) }
      :end if has_room => return StationLog(span, clock_error, sent, heard, wander)
      :end => fail Rejection.full
    }

    // The rest of a log that there's no room for is still read, so that it gets its one reply.
    if has_room and not memory.has_room_to_read(count) {
      has_room = false
      sent = []
      heard = []
    }
  }

  fail protocol.syntax_error("a log has at most {max_entries_per_log} entries")
}

fn next_line(edit connection: Connection, edit line_number: Int) -> Text {
  line_number += 1
  line = connection.read_line(max_line_size) catch :too_long {
    fail protocol.syntax_error("a line has at most {max_line_size} bytes")
  }

  line.utf8_lossy()
}

pub fn send_goodbye(socket: net.Conn, reason: listener.EndReason) {
  match reason {
    :full => _ = Net.write(socket, "ERR busy try again later\n")
    :draining | :idle | :too_long | :stopped(_) | :closed | :aborted => {}
  }
}
