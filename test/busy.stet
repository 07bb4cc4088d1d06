// Has members keep asking the built server for reports that are too large for its memory. Nobody
// else should notice.
import net
import settings
import tasks
import ./harness { ask, check_reply, full_log, log_in, logs_in_quota, origin, with_server }

// Sends each request that `request` makes, and checks how its reply begins, until the time is up.
fn keep_asking(
  port: net.Port,
  station: Str,
  time: Duration,
  begins: Str,
  lines: Int = 1,
  request: fn(Int) -> Text,
) {
  (client, end) = (log_in(port, station), Clock.monotonic() + time)
  var count = 0
  while Clock.monotonic() < end {
    check_reply(ask(client, request(count), lines).first_bytes(begins.size), begins)
    count += 1
  }
}

// `log` with its end this many seconds later.
fn longer_copy(log: Str, seconds: Int) -> Text {
  "LOG {origin} {origin + 60h + 1s * seconds} 20\n{log.cut('\n').1 else panic("it has entries")}"
}

// Each of `greedy` is a station, and the report that it keeps asking for.
fn serve_others(port: net.Port, log: Str, greedy: [(Str, Text)], hour: Moment, time: Duration) {
  check_reply(ask(log_in(port, "K2"), log), "OK saved")
  _ = tasks.all(
    () => tasks.map(greedy, it => keep_asking(port, it.0, time, "ERR busy ", _ => it.1)),
    () => keep_asking(port, "K1", time, "OK 0", _ => "WEAK {hour} {hour + 1h}"),
    () => keep_asking(port, "K2", time, "OK extended", count => longer_copy(log, count)),
    () => keep_asking(port, "K3", time, "OK 3", lines: 4, _ => "STATIONS"),
  )

  check_reply(ask(log_in(port, "K2"), "FORGET {origin} {origin + 1000h}"), "OK 1")
}

fn main() {
  port = settings.port("PORT") else panic("PORT isn't set")
  logs = List.filled_by(logs_in_quota, number => full_log(:tx, number))
  with_server(port, memory: "400M", () => {
    for station in ["K0", "K1"] {
      client = log_in(port, station)
      for log in logs { check_reply(ask(client, log), "OK saved") }
    }

    serve_others(port, logs[0], [("K0", "LINKS")], hour: origin - 48h, time: 20s)
  })

  // The logs take more memory after a restart, and K1's hour is now in two of the largest.
  with_server(port, memory: "400M", () => {
    greedy = [("K0", "HELPERS"), ("K4", "CLOCKS"), ("K5", "COLLISIONS {origin} {origin + 200h}")]
    serve_others(port, logs[0], greedy, hour: origin + 250h, time: 10s)
  })
}
