// Reads whole requests from a connection, and counts its lines.
import server/listener { Connection }
import ./logs { Reception, StationLog, Transmission }
import ./memory
import ./protocol
import ./rejection { Rejection }
import ./reports { Report }
import ./state { Change }
import ./timing { Span }

const max_line_size = 256
const max_entries_per_log = 200_000

pub type Request = change(Change) | stations | report(Report, period: Span)

// A syntax error is always in the last line that was read.
pub type Reader { pub readonly line_number: Int }

pub fn Reader.new() -> Reader { Reader { line_number: 0 } }

// Returns the token.
pub fn Reader.read_login(edit self, edit connection: Connection) -> Text {
  protocol.parse_login(@read_line(edit connection))
}

pub fn Reader.read_request(edit self, edit connection: Connection) -> Request {
  match protocol.parse_command(@read_line(edit connection)) {
    :begin_log(span, clock_error, wander) => {
      (sent, heard) = @read_entries(edit connection)
      :change(:add(StationLog(span, clock_error, sent, heard, wander)))
    }
    :forget(span) => :change(:forget(span))
    :stations => :stations
    :report(report, period) => :report(report, period)
  }
}

// Reads the lines that follow LOG.
fn Reader.read_entries(
  edit self,
  edit connection: Connection,
) -> (List<Transmission>, List<Reception>) {
  var sent = List<Transmission>(), heard = List<Reception>(), has_room = true
  for count in 1..=max_entries_per_log + 1 {
    match protocol.parse_log_line(@read_line(edit connection)) {
      :sent(transmission) => if has_room { sent.push(transmission) }
      :heard(reception) => if has_room { heard.push(reception) }
      :end if has_room => return (sent, heard)
      :end => fail Rejection.full
    }

    // The rest of a log that there's no room for is still read, so that it gets its one reply.
    if has_room and not memory.has_room_to_read(count) {
      has_room = false
      sent = []
      heard = []
    }
  }

  fail protocol.syntax_error("a log has at most {max_entries_per_log} entries")
}

fn Reader.read_line(edit self, edit connection: Connection) -> Text {
  @line_number += 1
  line = connection.read_line(max_line_size) catch :too_long {
    fail protocol.syntax_error("a line has at most {max_line_size} bytes")
  }

  line.utf8_lossy()
}
