// Tries the built server with real sockets and the largest logs. Tests of behavior, races and
// failures go in src/main.tests.
//
// It runs in an empty folder, with the program's path in PROGRAM and a free port in PORT.
import net
import settings
import tasks
import ./harness {
  ask, check_reply, frames_per_log, full_log, Lines, log_in, logs_in_quota, no_room, origin,
  with_server,
}

const all_heard =
  "OK 1\nK1ANN>K1BOB good reverse=unknown heard=2000000 lost_clear=0/2000000 lost_overlapped=0/0"

fn fill_quota(port: net.Port, station: Str, lines: Lines) {
  client = log_in(port, station)
  for number in 0..logs_in_quota {
    check_reply(ask(client, full_log(lines, number)), "OK saved")
  }

  check_reply(ask(client, full_log(lines, logs_in_quota, frames: 1)), no_room)
}

// Ann replaces each of her logs with a steady one.
fn set_full_logs(port: net.Port) {
  ann = log_in(port, "K1ANN")
  check_reply(ask(ann, "FORGET 2020-01-01T00:00:00Z 2021-01-01T00:00:00Z"), "OK {logs_in_quota}")
  for number in 0..logs_in_quota {
    check_reply(ask(ann, full_log(:tx, number, is_steady: true)), "OK saved")
  }

  check_reply(ask(ann, "CLOCKS", lines: 3), """
    OK 2
    K1ANN logs=10 set=10 conflict=0 fast=3000..3000 error=80 disagrees=none
    K1BOB logs=10 set=0 conflict=0 fast=none error=20 disagrees=none
    """)
  check_reply(ask(ann, "LINKS", lines: 2), all_heard)
}

fn main() {
  port = settings.port("PORT") else panic("PORT isn't set")
  with_server(port, () => {
    check_reply(
      ask(log_in(port, "K1ANN"), full_log(:tx, 0, frames: frames_per_log + 1)),
      "ERR syntax line 200003: a log has at most 200000 entries",
    )
    _ = tasks.all(() => fill_quota(port, "K1ANN", :tx), () => fill_quota(port, "K1BOB", :rx))
  })

  // After a restart, more reports are asked for than may run at once.
  with_server(port, () => {
    for reply in tasks.map_index(3, _ => ask(log_in(port, "K1BOB"), "LINKS", lines: 2)) {
      check_reply(reply, all_heard)
    }
  })

  // This has room for those logs, but not for a report on all of them.
  with_server(port, memory: "400M", () => {
    client = log_in(port, "K1BOB")
    check_reply(
      ask(client, "LINKS"),
      "ERR busy there's no time or memory for that report, so try later or ask for a shorter period",
    )

    check_reply(ask(client, "WEAK {origin} {origin + 1h}"), "OK 0")
  })

  with_server(port, () => set_full_logs(port))
}
