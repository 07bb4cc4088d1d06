// Handles one connection. A change gets its reply only once it's on disk.
import net
import server/config
import server/listener { Connection }
import server/slots
import ./callsigns { Callsign }
import ./members
import ./memory
import ./protocol { listing, SyntaxError }
import ./rejection { Rejection }
import ./reporting
import ./reports
import ./requests { Reader, Request }
import ./saving { save }
import ./state { database, Receipt }

// Each can hold an unfinished log, so this bounds a station's share of the memory too.
const station_connections = slots.Limit { name: "connections", max_per_key: 16 }

pub const options: listener.Options = listener.Options {
  idle_timeout: 15m,
  read_timeout: 1m,
  shutdown_timeout: 4s,
  files_per_connection: 0,
  memory_per_connection: memory.bytes_per_connection,
}

pub fn handle_connection(edit connection: Connection, tokens: config.Tokens) {
  var reader = Reader()
  converse(edit connection, edit reader, tokens) catch SyntaxError(e) {
    // This closes the connection, so that the rest of a log is never taken for commands.
    connection.send("ERR syntax line {reader.line_number}: {e.problem}\n")
  }
}

fn converse(edit connection: Connection, edit reader: Reader, tokens: config.Tokens) {
  // Nobody can send or withdraw another station's logs.
  claim before save(by, _) { members.admit returned :admitted(by) }
  claim members.admit.calls.size <= 1

  connection.mark_idle()
  token = reader.read_login(edit connection)
  station = match members.admit(connection.socket, token, tokens) {
    :admitted(callsign) => callsign
    :wrong_token => return connection.send("ERR token no station has that token\n")
    :try_later => return connection.send("ERR busy try again later\n")
  }

  served = slots.try_run(station_connections, "{station}", () => {
    connection.send("OK {station}\n")
    loop {
      connection.mark_idle()  // A shutdown doesn't wait for a connection that is between requests.
      {
        request = reader.read_request(edit connection)
        answer(edit connection, station, request)
      } catch Rejection(reason) {
        connection.send("ERR {reason.name} {reason.advice}\n")
      }
    }
  })

  if served is none {
    connection.send("ERR busy your station has too many connections open\n")
  }
}

fn answer(edit connection: Connection, station: Callsign, request: Request) {
  claim before confirmation(receipt) { save returned receipt }

  match request {
    :change(change) => connection.send(confirmation(save(station, change)))
    :stations => connection.send(listing(reports.stations(database.state())))
    :report(report, period) =>
      reporting.send_in_stations_turn(edit connection, station, report, period)
  }
}

fn confirmation(receipt: Receipt) -> Text {
  match receipt {
    :saved => "OK saved\n"
    :extended => "OK extended\n"
    :duplicate => "OK duplicate\n"
    :forgot(count) => "OK {count}\n"
  }
}

pub fn send_goodbye(socket: net.Conn, reason: listener.EndReason) {
  match reason {
    :full => _ = Net.write(socket, "ERR busy try again later\n")
    :draining | :idle | :too_long | :stopped(_) | :closed | :aborted => {}
  }
}
