// Extends logs on the built server, at both of a station's quotas.
import net
import settings
import ./harness {
  ask, check_reply, frames_per_log, log_in, log_text, logs_in_quota, no_room, origin, with_server,
}

const most_logs = 50_000  // The most that a station may keep.

// Its frames are ten seconds apart, from 5 s after its start. The times are in seconds.
fn growing_log(start: Int, end: Int, frames: Size = 0) -> Text {
  entries = List.filled_by(frames, i => "TX {origin + 1s * (start + 5 + 10 * i)} 1000 {i.hex(8)}\n")
  log_text(origin + 1s * start, origin + 1s * end, entries)
}

fn extend_to_most_entries(port: net.Port) {
  ann = log_in(port, "K1ANN")
  length = 10 * frames_per_log
  for number in 1..=logs_in_quota {
    start = number * length
    check_reply(ask(ann, growing_log(start, start + length - 110, frames_per_log - 11)), "OK saved")
    if number < logs_in_quota {
      check_reply(ask(ann, growing_log(start, start + length, frames_per_log)), "OK extended")
    }
  }

  // This brings her to 1,999,999 entries.
  check_reply(ask(ann, growing_log(0, 100, frames: 10)), "OK saved")
  check_reply(ask(ann, growing_log(0, 200, frames: 12)), no_room)
  check_reply(ask(ann, growing_log(0, 200, frames: 11)), "OK extended")
  check_reply(
    ask(ann, "STATIONS", lines: 2).cut_text(" from=").0,
    "OK 1\nK1ANN logs=11 entries=2000000",
  )
}

fn extend_last_of_most_logs(port: net.Port) {
  bob = log_in(port, "K1BOB")
  batch = 1000
  for first in 0..most_logs by batch {
    logs = List.filled_by(batch, i => growing_log(first + i, first + i + 1))
    check_reply(ask(bob, logs.join("\n"), lines: batch), "OK saved\n".repeat(batch).trim_end())
  }

  check_reply(ask(bob, growing_log(most_logs - 1, most_logs + 1)), "OK extended")
  check_reply(ask(bob, growing_log(most_logs + 1, most_logs + 2)), no_room)
}

fn main() {
  port = settings.port("PORT") else panic("PORT isn't set")
  with_server(port, () => {
    extend_to_most_entries(port)
    extend_last_of_most_logs(port)
  })
}
