// These tests run the real main on a simulated network, disk and clock.
import tasks
import server/scenarios { checkpoint, power_loss, send_sigterm, start, write_bytes }

with scenarios

const club = ["K1ANN", "K1BOB", "W1RLY", "N1HUB"]

fn token_of(station: Str) -> Text { "the-long-token-of-{station}" }

fn with_server(scenario: fn()) {
  tokens = club.map(station => "{station}:{token_of(station)}").join(",")
  scenarios.run(main, settings: ["--listen", "127.0.0.1:8090", "TOKENS={tokens}"], scenario)
}

// Sends lines on the named connection, which stays open, and returns the reply.
fn send(connection: Str, lines: Str) -> Text {
  write_bytes(connection, "{lines}\n", 10s).bytes().utf8_lossy().trim_end()
}

fn log_in(connection: Str, station: Str) {
  expect send(connection, "LOGIN {token_of(station)}") == "OK {station}"
}

// A log for some of the hours of one day.
fn log_text(start_hour: Int, end_hour: Int) -> Text {
  "LOG 2020-01-01T{start_hour.zero_pad(2)}:00:00Z 2020-01-01T{end_hour.zero_pad(2)}:00:00Z 20\nEND"
}

test "nothing is accepted without a member's token" {
  with_server(() => {
    for (first_line, refusal) in [
      ("LOGIN not-the-token-of-anyone", "ERR token no station has that token\n"),
      ("LOGIN K1ANN", "ERR token no station has that token\n"),
      ("", "ERR syntax line 1: begin with LOGIN token\n"),
    ] {
      reply = write_bytes("stranger {first_line}", "{first_line}\n{log_text(1, 2)}\n", 10s)
      expect reply.bytes() == refusal and reply.is_closed()
    }
  })
}

test "a confirmed log survives a power failure, and isn't saved twice" {
  with_server(() => {
    log_in("before", "K1ANN")
    expect send("before", log_text(1, 2)) == "OK saved"

    power_loss()
    start([])
    log_in("after", "K1ANN")
    expect send("after", log_text(1, 2)) == "OK duplicate"
  })
}

test "a station's logs may touch but not overlap, and other stations' don't matter" {
  with_server(() => {
    log_in("ann", "K1ANN")
    expect send("ann", log_text(3, 6)) == "OK saved"
    for (from, to) in [(2, 4), (3, 4), (4, 5), (5, 7), (1, 9)] {
      expect send("ann", log_text(from, to)).starts_with("ERR overlap ")
    }

    expect send("ann", log_text(6, 7)) == "OK saved"
    expect send("ann", log_text(2, 3)) == "OK saved"
    log_in("bob", "K1BOB")
    expect send("bob", log_text(3, 6)) == "OK saved"
  })
}

test "a log can't vouch for the future" {
  with_server(() => {
    log_in("ann", "K1ANN")
    now = Moment.from_ms(checkpoint().at)
    expect send("ann", "LOG {now - 1h} {now + 2m} 0\nEND").starts_with("ERR future ")
    expect send("ann", "LOG {now - 1h} {now + 30s} 0\nEND") == "OK saved"
  })
}

test "of two overlapping logs that are sent at once, one is saved" {
  with_server(() => {
    for i in 0..2 { log_in("ann {i}", "K1ANN") }
    replies = simulate(only: [], () => tasks.map_index(2, i => send("ann {i}", log_text(i, 5))))
    expect replies.sorted()
      == ["ERR overlap another of your logs covers some of that time", "OK saved"]
  })
}

test "a shutdown doesn't wait for an idle client" {
  with_server(() => {
    log_in("ann", "K1ANN")
    since = checkpoint()
    send_sigterm()
    expect since.exit_codes() == [0]
    expect checkpoint().at - since.at < 1000
  })
}
