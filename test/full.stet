// Fills the built server's memory with logs. Each request still has to get its reply, since `ask`
// panics if a connection is reset.
import net
import settings
import tasks
import ./harness {
  ask, check_reply, full_log, log_in, log_text, logs_in_quota, origin, with_server,
}

const memory = "400M"
const fillers = ["K0", "K1", "K2", "K3", "K4", "K5", "K6"]

// This many full logs fit.
const room = 26

const forget_first = "FORGET {origin} {origin + 60h}"
const forget_all = "FORGET {origin} {origin + 1000h}"

// Returns whether it was saved. The only other answer is that there's no room.
fn send_log(client: net.Conn, log: Str) -> Bool {
  reply = ask(client, log)
  if reply.starts_with("ERR full ") { return false }
  check_reply(reply, "OK saved")
  true
}

// Each of the fillers has this many full logs.
fn check_stations(port: net.Port, counts: [Int]) {
  var expected = List<Text>()
  for i, count in counts {
    if count > 0 {
      expected.push("{fillers[i]} logs={count} entries={200_000 * count}")
    }
  }

  reply = ask(log_in(port, "K0"), "STATIONS", lines: 1 + expected.size)
  check_reply(
    reply.lines().map(line => line.cut_text(" from=").0).join("\n"),
    "OK {expected.size}\n{expected.join("\n")}",
  )
}

fn fill_in_turn(port: net.Port, logs: [Text]) {
  counts = [10, 10, 6]
  with_server(port, data: "in turn", memory, () => {
    for i, station in fillers {
      client = log_in(port, station)
      for number, log in logs {
        if send_log(client, log) != (i * logs.size + number < room) {
          panic("just the first {room} logs should be saved")
        }
      }
    }

    check_stations(port, counts)
  })

  with_server(port, data: "in turn", memory, () => {
    check_stations(port, counts)
    last = log_in(port, "K6")
    for _ in 0..3 {
      if send_log(last, logs[0]) { panic("the server is still full") }
    }

    // There's no room for K2's seventh, but an empty log still fits.
    third = log_in(port, "K2")
    if send_log(third, logs[6]) { panic("the server is still full") }
    check_reply(ask(third, log_text(origin - 1h, origin, [])), "OK saved")

    first = log_in(port, "K0")
    check_reply(ask(first, logs[0]), "OK duplicate")
    check_reply(ask(first, forget_first), "OK 1")
    check_reply(ask(first, forget_all), "OK 9")
    check_reply(ask(last, logs[0]), "OK saved")
  })
}

// Whatever it holds, the server lists just what it confirmed, and each station can withdraw that.
fn empty_after_restart(port: net.Port, data: Str, counts: [Int], logs: [Text]) {
  with_server(port, data, memory, () => {
    check_stations(port, counts)
    _ = send_log(log_in(port, "K1ANN"), logs[0])
    for i, count in counts {
      check_reply(ask(log_in(port, fillers[i]), forget_all), "OK {count}")
    }

    check_reply(ask(log_in(port, "K0"), logs[0]), "OK saved")
  })
}

// Each log has a connection of its own, and they're all nearly read before any of them ends.
fn fill_at_once(port: net.Port, logs: [Text]) {
  var counts = List<Int>()
  with_server(port, data: "at once", memory, () => {
    counts = tasks.map(fillers, station => {
      saved = tasks.map(logs, log => {
        client = log_in(port, station)
        _ = Net.write(client, log.trim_suffix("END").bytes)
        _ = tasks.sleep(1s)
        send_log(client, "END")
      })

      saved.count(it => it)
    })
  })

  empty_after_restart(port, "at once", counts, logs)
}

// An earlier build let the logs take this much of the memory.
fn fill_under_higher_limit(port: net.Port, logs: [Text]) {
  with_server(port, data: "too full", () => {
    for station in fillers[..6] {
      client = log_in(port, station)
      for log in logs { check_reply(ask(client, log), "OK saved") }
    }
  })

  empty_after_restart(port, "too full", List.filled(6, logs_in_quota), logs)
}

// One of these would fit the room for logs, but saving it takes several times its size.
fn refuse_under_tiny_limit(port: net.Port, log: Str) {
  with_server(port, data: "tiny", memory: "32M", () => {
    if send_log(log_in(port, "K0"), log) { panic("there's no memory to save it") }
  })
}

fn main() {
  port = settings.port("PORT") else panic("PORT isn't set")
  logs = List.filled_by(logs_in_quota, number => full_log(:tx, number))
  _ = tasks.all(
    () => fill_in_turn(port, logs),
    () => fill_at_once(port + 1, logs),
    () => fill_under_higher_limit(port + 2, logs),
  )

  refuse_under_tiny_limit(port, logs[0])
}
