// These tests run the real main on a simulated network, disk and clock.
import tasks
import server/scenarios {
  checkpoint, close, power_loss, send_sigterm, set_disk_fault, start, write_bytes,
}
import ./timing

with scenarios

const club = ["K1ANN", "K1BOB", "W1RLY", "N1HUB"]

fn token_of(station: Str) -> Text { "the-long-token-of-{station}" }

fn with_server(scenario: fn()) {
  with_tokens(club.map(it => "{it}:{token_of(it)}").join(","), scenario)
}

fn with_tokens(tokens: Str, scenario: fn()) {
  scenarios.run(main, settings: ["--listen", "127.0.0.1:8090", "TOKENS={tokens}"], scenario)
}

// Sends lines on the named connection, which stays open, and returns the reply.
fn send(connection: Str, lines: Str) -> Text {
  write_bytes(connection, "{lines}\n", 10s).bytes().utf8_lossy().trim_end()
}

fn log_in(connection: Str, station: Str) {
  expect send(connection, "LOGIN {token_of(station)}") == "OK {station}"
}

// ## Writing a log

// Times are counted from the start of 2020.
fn hour(number: Int) -> Moment { Moment.from_seconds(1_577_836_800) + 1h * number }

fn hours(start: Int, end: Int) -> Text { "{hour(start)} {hour(end)}" }

fn seconds(start: Int, end: Int) -> Text { "{hour(0) + 1s * start} {hour(0) + 1s * end}" }

fn tx(start: Duration, frame: Str, airtime: Duration = 1s) -> Text {
  "TX {hour(0) + start} {airtime.ms()} {frame}\n"
}

fn rx(at: Duration, sender: Str, frame: Str) -> Text { "RX {hour(0) + at} {sender} {frame}\n" }

// Frames of a second each, ten seconds apart. The checksum is `tag` and the frame's number.
fn transmissions(tag: Str, count: Size, from: Int) -> Text {
  List.filled_by(count, i => tx(1s * (from + 10 * i), "{tag}{i}")).join("")
}

fn receptions(sender: Str, tag: Str, count: Size, first_at: Int) -> Text {
  List.filled_by(count, i => rx(1s * (first_at + 10 * i), sender, "{tag}{i}")).join("")
}

// `errors` is the clock error, and any wander.
fn log_text(span: Str, entries: Str = "", errors: Str = "20") -> Text {
  "LOG {span} {errors}\n{entries}END"
}

// A log for some hours, with one frame sent and one heard at its start.
fn shift_log(start: Int, end: Int) -> Text {
  log_text(hours(start, end), tx(1h * start, "1f", 500ms) + rx(1h * start + 9s, "W9DX", "2e"))
}

// ## Saving logs, and reporting on them

test "nothing is accepted without a member's token" {
  with_server(() => {
    for (first_line, refusal) in [
      ("LOGIN not-the-token-of-anyone", "ERR token no station has that token\n"),
      ("LOGIN K1ANN", "ERR token no station has that token\n"),
      ("", "ERR syntax line 1: begin with LOGIN token\n"),
    ] {
      reply = write_bytes("stranger {first_line}", "{first_line}\n{shift_log(1, 2)}\n", 10s)
      expect reply.bytes() == refusal and reply.is_closed()
    }
  })
}

test "a confirmed log survives a power failure, and isn't saved twice" {
  with_server(() => {
    log_in("before", "K1ANN")
    expect send("before", shift_log(1, 2)) == "OK saved"

    power_loss()
    start([])
    log_in("after", "K1ANN")
    expect send("after", shift_log(1, 2)) == "OK duplicate"
  })
}

test "a log's wander is saved with it" {
  with_server(() => {
    log_in("before", "K1ANN")
    expect send("before", log_text(hours(1, 2), errors: "5000 0")) == "OK saved"

    power_loss()
    start([])
    log_in("after", "K1ANN")
    expect send("after", log_text(hours(1, 2), errors: "5000 0")) == "OK duplicate"
    expect send("after", log_text(hours(1, 2), errors: "5000 1")).starts_with("ERR overlap ")
    expect send("after", log_text(hours(1, 2), errors: "5000")).starts_with("ERR overlap ")
  })
}

test "a station's logs may touch but not overlap, and other stations' don't matter" {
  with_server(() => {
    log_in("ann", "K1ANN")
    expect send("ann", shift_log(3, 6)) == "OK saved"
    for (from, to) in [(2, 4), (3, 4), (4, 5), (5, 7), (1, 9)] {
      expect send("ann", shift_log(from, to)).starts_with("ERR overlap ")
    }

    expect send("ann", shift_log(6, 7)) == "OK saved"
    expect send("ann", shift_log(2, 3)) == "OK saved"
    log_in("bob", "K1BOB")
    expect send("bob", shift_log(3, 6)) == "OK saved"
  })
}

test "a station withdraws only its own logs, and can then correct them" {
  with_server(() => {
    for station in ["K1ANN", "K1BOB"] {
      log_in(station, station)
      for from in [1, 4] {
        expect send(station, shift_log(from, from + 1)) == "OK saved"
      }
    }

    expect send("K1BOB", "FORGET {hours(0, 3)}") == "OK 1"
    expect send("K1BOB", "STATIONS") == """
      OK 2
      K1ANN logs=2 entries=4 from=2020-01-01T01:00:00.000Z to=2020-01-01T05:00:00.000Z
      K1BOB logs=1 entries=2 from=2020-01-01T04:00:00.000Z to=2020-01-01T05:00:00.000Z
      """
    expect send("K1BOB", shift_log(1, 3)) == "OK saved"
  })
}

test "a report matches the members' logs, in whatever order they came, over any period" {
  with_server(() => {
    for station in ["K1ANN", "K1BOB"] { log_in(station, station) }
    expect send("K1BOB", "LINKS") == "OK 0"
    expect send(
      "K1BOB",
      """
        LOG 2020-01-01T00:00:00Z 2020-01-01T03:00:00Z 20
        RX 2020-01-01T01:00:00.530Z K1ANN 1f
        END
        """,
    ) == "OK saved"
    expect send("K1BOB", "LINKS")
      == "OK 1\nK1ANN>K1BOB unrated reverse=unknown heard=1 lost_clear=0/0 lost_overlapped=0/0"

    // Bob's receiver is off for the last of these.
    for from in [3, 2, 1] {
      expect send("K1ANN", shift_log(from, from + 1)) == "OK saved"
    }

    expect send("K1BOB", "LINKS") == """
      OK 2
      K1ANN>K1BOB unrated reverse=unknown heard=1 lost_clear=1/2 lost_overlapped=0/0
      W9DX>K1ANN unrated reverse=unknown heard=3 lost_clear=0/0 lost_overlapped=0/0
      """
    expect send("K1BOB", "LINKS {hour(1) + 30m} {hour(2) + 5s}")
      == "OK 1\nK1ANN>K1BOB unknown reverse=unknown heard=0 lost_clear=1/1 lost_overlapped=0/0"
    expect send("K1BOB", "WEAK\nONEWAY") == "OK 0\nOK 0"
  })
}

test "a report on a period doesn't charge a receiver that may have been sending just before it" {
  with_server(() => {
    for station in ["K1ANN", "K1BOB"] { log_in(station, station) }
    for (station, log) in [
      ("K1BOB", log_text(seconds(0, 100), tx(99s, "b"), errors: "5000")),
      ("K1BOB", log_text(seconds(100, 200))),
      ("K1ANN", log_text(seconds(0, 200), tx(101s, "a"))),
    ] {
      expect send(station, log) == "OK saved"
    }

    expect send("K1ANN", "LINKS") == "OK 0"
    expect send("K1ANN", "LINKS {seconds(100, 200)}") == "OK 0"
  })
}

test "a station's own log decides whether it was sending, until it's withdrawn" {
  with_tokens(["K1ANN", "W1RLY", "N0OUT"].map(it => "{it}:{token_of(it)}").join(","), () => {
    sent = transmissions("a", 40, from: 1)
    heard = receptions("K1ANN", "a", 20, first_at: 2)
      + List.filled_by(20, i => rx(201.5s + 10s * i, "N0OUT", "b{i}")).join("")
    span = seconds(0, 5000)
    for station in ["K1ANN", "W1RLY", "N0OUT"] { log_in(station, station) }
    expect send("K1ANN", log_text(span, sent)) == "OK saved"
    expect send("W1RLY", log_text(span, heard)) == "OK saved"
    without_its_log = """
      OK 2
      K1ANN>W1RLY good reverse=unknown heard=20 lost_clear=0/20 lost_overlapped=20/20
      N0OUT>W1RLY unrated reverse=unknown heard=20 lost_clear=0/0 lost_overlapped=0/0
      """
    expect send("K1ANN", "LINKS") == without_its_log

    expect send("N0OUT", log_text(span)) == "OK saved"
    expect send("K1ANN", "LINKS") == """
      OK 3
      K1ANN>N0OUT deaf reverse=unknown heard=0 lost_clear=40/40 lost_overlapped=0/0
      K1ANN>W1RLY weak reverse=unknown heard=20 lost_clear=20/40 lost_overlapped=0/0
      N0OUT>W1RLY disputed reverse=unknown heard=20 unmatched=20
      """

    expect send("N0OUT", "FORGET {span}") == "OK 1"
    expect send("K1ANN", "LINKS") == without_its_log
    expect send("K1ANN", "WEAK\nCOLLISIONS") == "OK 0\nOK 0"
  })
}

const club_span = seconds(0, 5000)

// Ann's clock is 3 s fast, and Bob's is 2 s slow.
fn club_entries(station: Str) -> Text {
  match station {
    "K1ANN" => transmissions("a", 20, from: 104) + transmissions("c", 6, from: 1004)
    "K1BOB" => transmissions("b", 20, from: 103) + transmissions("d", 6, from: 999)
    else =>
      receptions("K1ANN", "a", 20, first_at: 102) + receptions("K1BOB", "b", 20, first_at: 106)
  }
}

const with_clocks_set = """
  OK 1
  K1ANN+K1BOB hidden at=W1RLY links=deaf,deaf lost_clear=0/20,0/20 lost_together=6/6,6/6
  OK 3
  K1ANN logs=1 set=1 conflict=0 fast=3000..3000 error=80 disagrees=none
  K1BOB logs=1 set=1 conflict=0 fast=-2000..-2000 error=80 disagrees=none
  W1RLY logs=1 set=0 conflict=0 fast=none error=20 disagrees=none
  """

test "setting goes by the logs that are saved now, and never changes them" {
  with_server(() => {
    stated = [("K1ANN", "5000 30"), ("K1BOB", "5000 30"), ("W1RLY", "20")]
    for (station, _) in stated { log_in("first {station}", station) }
    replies = simulate(only: [], () => {
      tasks.map(stated, ((station, errors)) => {
        send("first {station}", log_text(club_span, club_entries(station), errors))
      })
    })

    expect replies.all(it => it == "OK saved")
    expect send("first K1BOB", "COLLISIONS\nCLOCKS") == with_clocks_set

    power_loss()
    start([])
    for station in club { log_in(station, station) }
    expect send("K1BOB", "COLLISIONS\nCLOCKS {hour(0) + 900s} {hour(0) + 1100s}") == with_clocks_set
    times = "from=2020-01-01T00:00:00.000Z to=2020-01-01T01:23:20.000Z"
    expect send("K1BOB", "STATIONS").count(times) == 3

    expect send("K1ANN", log_text(club_span, club_entries("K1ANN"), "5000 30")) == "OK duplicate"
    for errors in ["5000 31", "5000"] {
      expect send("K1ANN", log_text(club_span, club_entries("K1ANN"), errors))
        .starts_with("ERR overlap ")
    }

    too_much_wander = log_text(club_span, club_entries("K1ANN"), "5000 5001")
    expect send("again", "LOGIN {token_of("K1ANN")}\n{too_much_wander}")
      == "OK K1ANN\nERR syntax line 2: a wander is from 0 ms to the clock error"

    expect send("W1RLY", "FORGET {club_span}") == "OK 1"
    expect send("K1BOB", "CLOCKS") == """
      OK 2
      K1ANN logs=1 set=0 conflict=0 fast=none error=5000 disagrees=none
      K1BOB logs=1 set=0 conflict=0 fast=none error=5000 disagrees=none
      """

    expect send("W1RLY", log_text(club_span, club_entries("W1RLY"))) == "OK saved"
    expect send("K1BOB", "COLLISIONS\nCLOCKS") == with_clocks_set
    expect send("K1ANN", "FORGET {club_span}") == "OK 1"
  })
}

test "reports that are asked for while a log arrives each see all of it or none" {
  with_server(() => {
    for station in club { log_in(station, station) }
    log = log_text(hours(1, 2), rx(1h, "W8DX", "1") + rx(1h, "W9DX", "2"), errors: "0")
    replies = simulate(only: [], () => {
      tasks.map(club, station => send(station, if station == "K1ANN" { log } else { "LINKS" }))
    })

    expect replies[0] == "OK saved"
    for reply in replies[1..] { expect reply == "OK 0" or reply == send("K1ANN", "LINKS") }
  })
}

test "a log can't vouch for the future" {
  with_server(() => {
    log_in("ann", "K1ANN")
    now = Moment.from_ms(checkpoint().at)
    expect send("ann", log_text("{now - 1h} {now + 2m}", errors: "0")).starts_with("ERR future ")
    expect send("ann", log_text("{now - 1h} {now + 30s}", errors: "0")) == "OK saved"
  })
}

test "a log may end further ahead if its clock error is larger" {
  with_server(() => {
    log_in("ann", "K1ANN")
    for (ahead, errors, reply) in [
      (100s, "20", "ERR future "),
      (140s, "60000", "ERR future "),
      (100s, "60000", "OK saved"),
    ] {
      now = Moment.from_ms(checkpoint().at)
      log = log_text("{now - 1h} {now + ahead}", errors: errors)
      expect send("ann", log).starts_with(reply)
    }
  })
}

test "a log with several faults is refused for each in a fixed order" {
  with_server(() => {
    log_in("ann", "K1ANN")
    expect send("ann", log_text(seconds(0, 100))) == "OK saved"

    too_long = "{hour(0) + 50s} {Moment.from_ms(checkpoint().at) + 1h}"
    (own, echo) = (tx(60s, "b"), rx(70s, "K1ANN", "d"))
    for (span, entries, refusal) in [
      (too_long, tx(10s, "a") + own + tx(60.5s, "c") + echo, "outside"),
      (too_long, own + tx(60.5s, "c") + echo, "doubled"),
      (too_long, own + echo, "echo"),
      (too_long, own, "future"),
      (seconds(50, 200), own, "overlap"),
    ] {
      expect send("ann", log_text(span, entries)).starts_with("ERR {refusal} ")
    }

    expect send("ann", "STATIONS").starts_with("OK 1\nK1ANN logs=1 entries=0 ")
  })
}

test "of two overlapping logs that are sent at once, one is saved" {
  with_server(() => {
    for i in 0..2 { log_in("ann {i}", "K1ANN") }
    replies = simulate(only: [], () => tasks.map_index(2, i => send("ann {i}", shift_log(i, 5))))
    expect replies.sorted()
      == ["ERR overlap another of your logs covers some of that time", "OK saved"]
  })
}

test "a log that's sent on several connections at once counts once" {
  with_server(() => {
    for i in 0..3 { log_in("ann {i}", "K1ANN") }
    replies = simulate(only: [], () => tasks.map_index(3, i => send("ann {i}", shift_log(1, 2))))
    expect replies.sorted() == ["OK duplicate", "OK duplicate", "OK saved"]
    expect send("ann 0", "STATIONS").starts_with("OK 1\nK1ANN logs=1 entries=2 ")
  })
}

test "a log that's cut off or malformed counts for nothing" {
  with_server(() => {
    log_in("ann", "K1ANN")
    expect send("ann", shift_log(1, 3).trim_suffix("\nEND")) == ""
    close("ann")

    log_in("ann", "K1ANN")
    reply = write_bytes("ann", "{shift_log(1, 3).replace("W9DX", "?")}\n{shift_log(1, 4)}\n", 10s)
    expect reply.bytes() == "ERR syntax line 4: a callsign looks like K1ABC or K1ABC-7\n"
    expect reply.is_closed()

    log_in("again", "K1ANN")
    expect send("again", shift_log(1, 3).replace("W9DX", "K1ANN")).starts_with("ERR echo ")
    expect send("again", shift_log(1, 2)) == "OK saved"
    expect send("again", shift_log(1, 2).replace("W9DX", "W8DX")).starts_with("ERR overlap ")
  })
}

test "a line that's too long closes the connection" {
  with_server(() => {
    reply = write_bytes("stranger", "LOGIN {"x".repeat(300)}\n", 10s)
    expect reply.bytes() == "ERR syntax line 1: a line has at most 256 bytes\n"
      and reply.is_closed()
  })
}

test "a line may end with a carriage return, and may have 256 bytes" {
  with_server(() => {
    log_in("ann", "K1ANN")
    expect send("ann", "LINKS\r") == "OK 0"
    expect send("ann", "LINKS".pad_end(256)) == "OK 0"
    reply = write_bytes("ann", "{"LINKS".pad_end(257)}\n", 10s)
    expect reply.bytes() == "ERR syntax line 4: a line has at most 256 bytes\n"
    expect reply.is_closed()
  })
}

test "a log that can't be saved isn't confirmed" {
  with_server(() => {
    log_in("ann", "K1ANN")
    set_disk_fault(:full)
    expect send("ann", shift_log(1, 2)).starts_with("ERR down ")
    set_disk_fault(:ok)
    expect send("ann", shift_log(1, 2)) == "OK saved"
  })
}

// A log that was saved in part would make the second try an overlap.
test "whatever fails, a log is saved whole or not at all, and a confirmed one is kept" {
  with_server(() => {
    log_in("first", "K1ANN")
    first_reply = simulate(() => send("first", shift_log(1, 2)))

    log_in("second", "K1ANN")
    second_reply = send("second", shift_log(1, 2))
    expect second_reply == "OK duplicate"
      or (second_reply == "OK saved" and first_reply != "OK saved")
  })
}

test "whatever fails, a withdrawal takes all of its logs or none, and nobody else's" {
  with_server(() => {
    for station in ["K1ANN", "K1BOB"] {
      log_in(station, station)
      for from in [1, 2, 3] {
        expect send(station, shift_log(from, from + 1)) == "OK saved"
      }
    }

    forget = "FORGET {hours(1, 3)}"
    first_reply = simulate(() => send("K1ANN", forget))

    log_in("again", "K1ANN")
    second_reply = send("again", forget)
    expect second_reply == "OK 0" or (second_reply == "OK 2" and first_reply != "OK 2")
    expect send("again", "STATIONS") == """
      OK 2
      K1ANN logs=1 entries=2 from=2020-01-01T03:00:00.000Z to=2020-01-01T04:00:00.000Z
      K1BOB logs=3 entries=6 from=2020-01-01T01:00:00.000Z to=2020-01-01T04:00:00.000Z
      """
  })
}

test "a shutdown doesn't wait for an idle client" {
  with_server(() => {
    log_in("ann", "K1ANN")
    since = checkpoint()
    send_sigterm()
    expect since.exit_codes() == [0]
    expect checkpoint().at - since.at < 1000
  })
}

// ## Extending a log

// The first `count` of Ann's frames, which start at 5 s.
fn anns_frames(count: Size) -> Text { transmissions("a", count, from: 5) }

// What a station that hears them logs.
fn heard_from_ann(count: Size) -> Text { receptions("K1ANN", "a", count, first_at: 6) }

fn send_relays_log(entries: Str) {
  log_in("relay", "W1RLY")
  expect send("relay", log_text(seconds(0, 1000), entries)) == "OK saved"
}

fn link_to_relay(heard: Int, counted: Int) -> Text {
  "OK 1\nK1ANN>W1RLY good reverse=unknown heard={heard} lost_clear=0/{counted} lost_overlapped=0/0"
}

fn expect_ann_to_hold(logs: Int, entries: Int, end: Int) {
  times = "from={timing.format(hour(0).ms())} to={timing.format(hour(0).ms() + 1000 * end)}"
  expect send("relay", "STATIONS").lines()[1] == "K1ANN logs={logs} entries={entries} {times}"
}

// The relay hears 20 of Ann's frames, and she sends a log with the first 10.
fn begin_net() {
  send_relays_log(heard_from_ann(20))
  log_in("ann", "K1ANN")
  expect send("ann", log_text(seconds(0, 100), anns_frames(10))) == "OK saved"
}

test "a longer copy takes a log's place, for the reports and for FORGET" {
  with_server(() => {
    begin_net()
    expect send("ann", "LINKS") == link_to_relay(heard: 20, counted: 10)
    expect send("ann", log_text(seconds(0, 200), anns_frames(20))) == "OK extended"
    expect send("ann", "LINKS") == link_to_relay(heard: 20, counted: 20)
    expect_ann_to_hold(logs: 1, entries: 20, end: 200)

    power_loss()
    start([])
    log_in("after", "K1ANN")
    expect send("after", "LINKS") == link_to_relay(heard: 20, counted: 20)
    expect send("after", "FORGET {seconds(0, 100)}") == "OK 0"
    expect send("after", "FORGET {seconds(0, 200)}") == "OK 1"
  })
}

test "any other log that overlaps an extended one is refused, and changes nothing" {
  with_server(() => {
    begin_net()
    expect send("ann", log_text(seconds(0, 200), anns_frames(20))) == "OK extended"
    expect send("ann", log_text(seconds(0, 200), anns_frames(20))) == "OK duplicate"

    stations = send("ann", "STATIONS")
    for log in [
      log_text(seconds(0, 100), anns_frames(10)),
      log_text(seconds(0, 200), anns_frames(20) + transmissions("b", 1, from: 198)),
      log_text(seconds(1, 300), anns_frames(20)),
      log_text(seconds(0, 300), anns_frames(20), errors: "21"),
      log_text(seconds(0, 300), anns_frames(20), errors: "20 5"),
    ] {
      expect send("ann", log).starts_with("ERR overlap ")
      expect send("ann", "STATIONS") == stations
    }

    expect send("ann", log_text(seconds(0, 300), anns_frames(20))) == "OK extended"
    expect_ann_to_hold(logs: 1, entries: 20, end: 300)
  })
}

test "a longer copy can't lose a confirmed entry, unless the log is withdrawn first" {
  with_server(() => {
    begin_net()
    after_a_restart = log_text(seconds(0, 200), transmissions("b", 10, from: 105))
    altered = log_text(seconds(0, 200), anns_frames(20)).replace(" a3\n", " b3\n")
    for log in [after_a_restart, altered] { expect send("ann", log).starts_with("ERR overlap ") }
    expect send("ann", log_text(seconds(0, 100), anns_frames(10))) == "OK duplicate"

    expect send("ann", "FORGET {seconds(0, 100)}") == "OK 1"
    expect send("ann", altered) == "OK saved"
  })
}

test "a longer copy may add a frame that was on the air at the old end, in any order" {
  with_server(() => {
    send_relays_log(heard_from_ann(10) + rx(100.5s, "K1ANN", "b"))
    log_in("ann", "K1ANN")
    expect send("ann", log_text(seconds(0, 100), anns_frames(10))) == "OK saved"

    earlier = anns_frames(10).lines().reversed().join("\n")
    entries = tx(99.5s, "b") + "{earlier}\n"
    expect send("ann", log_text(seconds(0, 200), entries)) == "OK extended"
    expect send("ann", "LINKS") == link_to_relay(heard: 11, counted: 11)
  })
}

test "a longer copy gets the same checks as a new log" {
  with_server(() => {
    log_in("ann", "K1ANN")
    for from in [0, 300] {
      expect send("ann", log_text(seconds(from, from + 100))) == "OK saved"
    }

    expect send("ann", log_text("{hour(0)} {hour(0) + 300.001s}")).starts_with("ERR overlap ")
    echo = rx(150s, "K1ANN", "1")
    expect send("ann", log_text(seconds(0, 300), echo)).starts_with("ERR echo ")
    expect send("ann", log_text(seconds(0, 300))) == "OK extended"

    now = Moment.from_ms(checkpoint().at)
    expect send("ann", log_text("{hour(0) + 300s} {now + 1h}")).starts_with("ERR future ")
    log_in("relay", "W1RLY")
    expect send("relay", log_text(seconds(0, 200))) == "OK saved"
    expect_ann_to_hold(logs: 2, entries: 0, end: 400)
  })
}

test "a steady log is set afresh when it's extended" {
  with_server(() => {
    send_relays_log(rx(102s, "K1ANN", "b0"))
    log_in("ann", "K1ANN")
    expect send("ann", log_text(seconds(0, 100), errors: "5000 30")) == "OK saved"
    expect send("ann", "CLOCKS").lines()[1]
      == "K1ANN logs=1 set=0 conflict=0 fast=none error=5000 disagrees=none"

    frame = transmissions("b", 1, from: 104)
    expect send("ann", log_text(seconds(0, 200), frame, errors: "5000 30")) == "OK extended"
    expect send("ann", "CLOCKS").lines()[1]
      == "K1ANN logs=1 set=1 conflict=0 fast=3000..3000 error=80 disagrees=none"
  })
}

test "of the copies of a log that are sent at once, the longest is kept" {
  with_server(() => {
    begin_net()
    copies = [(150, 15), (200, 20), (200, 20), (120, 12)]
    for i in 0..copies.size { log_in("ann {i}", "K1ANN") }
    replies = simulate(only: [], () => {
      tasks.map_index(copies.size, i => {
        (end, count) = copies[i]
        send("ann {i}", log_text(seconds(0, end), anns_frames(count)))
      })
    })

    expect replies[1..3].sorted() == ["OK duplicate", "OK extended"]
    for i in [0, 3] {
      expect replies[i] == "OK extended" or replies[i].starts_with("ERR overlap ")
    }

    expect_ann_to_hold(logs: 1, entries: 20, end: 200)
  })
}

test "of an extension and a new log that want the same time, one is saved" {
  with_server(() => {
    begin_net()
    requests = [log_text(seconds(0, 200), anns_frames(20)), log_text(seconds(150, 300))]
    for i in 0..2 { log_in("ann {i}", "K1ANN") }
    replies = simulate(only: [], () => tasks.map_index(2, i => send("ann {i}", requests[i])))
    if replies[0] == "OK extended" {
      expect replies[1].starts_with("ERR overlap ")
      expect_ann_to_hold(logs: 1, entries: 20, end: 200)
    } else {
      expect replies[0].starts_with("ERR overlap ") and replies[1] == "OK saved"
      expect_ann_to_hold(logs: 2, entries: 10, end: 300)
    }
  })
}

test "a report that's asked for while a log is extended sees one copy or the other" {
  with_server(() => {
    begin_net()
    requests = [("ann", log_text(seconds(0, 200), anns_frames(20))), ("relay", "LINKS")]
    replies = simulate(only: [], () => tasks.map(requests, it => send(it.0, it.1)))
    expect replies[0] == "OK extended"
    expect [10, 20].any(counted => replies[1] == link_to_relay(heard: 20, counted))
  })
}

// If the shorter copy had been lost, the second try would be a new log.
test "whatever fails, an extension leaves one copy or the other, and a confirmed one is kept" {
  with_server(() => {
    begin_net()
    first_reply = simulate(() => send("ann", log_text(seconds(0, 200), anns_frames(20))))

    log_in("again", "K1ANN")
    second_reply = send("again", log_text(seconds(0, 200), anns_frames(20)))
    expect second_reply == "OK duplicate"
      or (second_reply == "OK extended" and first_reply != "OK extended")
    expect send("again", "STATIONS").starts_with("OK 2\nK1ANN logs=1 entries=20 ")
  })
}

// ## A frame that's on the air as a log starts or ends

test "a frame between two logs counts as a transmission, whichever of them lists it" {
  (is_in_first, is_in_second) = each((true, true), (true, false), (false, true))
  with_server(() => {
    across = tx(3599.5s, "b")
    heard = rx(3600.5s, "K1ANN", "b") + receptions("K1ANN", "a", 12, first_at: 3701)
    later = transmissions("a", 12, from: 3700)
    for station in club { log_in(station, station) }
    for (station, span, entries) in [
      ("K1ANN", seconds(0, 3600), across.repeat(Int(is_in_first))),
      ("K1ANN", seconds(3600, 7200), across.repeat(Int(is_in_second)) + later),
      ("K1BOB", seconds(0, 7200), tx(3600.1s, "c")),
      ("W1RLY", seconds(0, 7200), heard),
    ] {
      expect send(station, log_text(span, entries)) == "OK saved"
    }

    expect send("K1ANN", "CLOCKS").count(" disagrees=none") == 3
    for request in ["LINKS", "LINKS {seconds(3600, 7200)}"] {
      expect send("K1ANN", request) == """
        OK 3
        K1ANN>K1BOB deaf reverse=unknown heard=0 lost_clear=12/12 lost_overlapped=0/0
        K1ANN>W1RLY good reverse=unknown heard=13 lost_clear=0/12 lost_overlapped=0/0
        K1BOB>W1RLY unknown reverse=unknown heard=0 lost_clear=0/0 lost_overlapped=1/1
        """
    }
  })
}

test "a frame across a log's end is counted once a longer copy holds all of it" {
  with_server(() => {
    send_relays_log(heard_from_ann(9) + rx(100.5s, "K1ANN", "b"))
    across = tx(99.5s, "b")
    without_it =
      "OK 1\nK1ANN>W1RLY unrated reverse=unknown heard=10 lost_clear=0/9 lost_overlapped=0/0"
    log_in("ann", "K1ANN")
    expect send("ann", log_text(seconds(0, 100), anns_frames(9) + across)) == "OK saved"
    expect send("ann", "LINKS") == without_it

    power_loss()
    start([])
    log_in("after", "K1ANN")
    expect send("after", "LINKS") == without_it
    expect send("after", log_text(seconds(0, 200), anns_frames(9) + across)) == "OK extended"
    expect send("after", "LINKS") == link_to_relay(heard: 10, counted: 10)
  })
}

test "a frame that runs through a whole log and into the next keeps its sender from missing any" {
  with_server(() => {
    for station in club { log_in(station, station) }
    for (station, log) in [
      ("K1ANN", log_text(seconds(0, 100))),
      ("K1ANN", log_text(seconds(100, 200), tx(50s, "a", airtime: 600s))),
      ("K1ANN", log_text(seconds(200, 1000))),
      ("K1BOB", log_text(seconds(0, 1000), transmissions("b", 10, from: 605))),
    ] {
      expect send(station, log) == "OK saved"
    }

    for request in ["LINKS", "LINKS {seconds(600, 1000)}"] {
      expect send("K1ANN", request)
        == "OK 1\nK1BOB>K1ANN unknown reverse=unknown heard=0 lost_clear=5/5 lost_overlapped=0/0"
    }
  })
}

test "some part of a frame has to be inside its log, and it can't overlap another" {
  (starts, refusal) =
    each(([99s][..], "outside"), ([200s][..], "outside"), ([99.5s, 100.2s][..], "doubled"))
  with_server(() => {
    log_in("bob", "K1BOB")
    entries = starts.map(it => tx(it, "{it.ms()}")).join("")
    expect send("bob", log_text(seconds(100, 200), entries)).starts_with("ERR {refusal} ")
  })
}

// ## A reception that's listed twice

// Ann sends 20 frames, and these are the relay's entries.
fn send_short_net(entries: Str) {
  for station in club { log_in(station, station) }
  expect send("K1ANN", log_text(seconds(0, 300), anns_frames(20))) == "OK saved"
  expect send("W1RLY", log_text(seconds(0, 300), entries)) == "OK saved"
}

test "a reception that's listed twice counts once, but is saved as it was sent" {
  with_server(() => {
    send_short_net(heard_from_ann(20).repeat(2))
    expect send("K1ANN", "LINKS") == link_to_relay(heard: 20, counted: 20)
    expect send("K1ANN", "STATIONS").contains("W1RLY logs=1 entries=40 ")
  })
}

test "a stray that's listed twice is one stray" {
  with_server(() => {
    send_short_net(heard_from_ann(20) + rx(251s, "K1ANN", "b").repeat(2))
    expect send("K1ANN", "LINKS") == link_to_relay(heard: 21, counted: 20)
    expect send("K1ANN", "CLOCKS").count(" disagrees=none") == 2
  })
}

test "receptions are the same however they're spelled, but a longer copy needs every line" {
  with_server(() => {
    first = rx(50s, "K1ANN", "a")
    rest = rx(50s, "k1ann-0", "000A") + rx(50s, "K1ANN", "b") + rx(50.001s, "K1ANN", "a")
    log_in("relay", "W1RLY")
    expect send("relay", log_text(seconds(0, 100), first + rest)) == "OK saved"
    expect send("relay", "STATIONS").starts_with("OK 1\nW1RLY logs=1 entries=4 ")
    expect send("relay", "LINKS")
      == "OK 1\nK1ANN>W1RLY unrated reverse=unknown heard=3 lost_clear=0/0 lost_overlapped=0/0"

    expect send("relay", log_text(seconds(0, 200), rest)).starts_with("ERR overlap ")
    expect send("relay", log_text(seconds(0, 200), first + rest)) == "OK extended"
  })
}

// ## The server against a plain list of logs

// These two are next to each other in the saved table.
table Sender | callsign: Str {
  ann        | "K1ANN"
  bob        | "K1BOB"
}

type Hour = Int where 0 <= it <= 4
type Length = Int where 1 <= it <= 3
data Shift { sender: Sender, from: Hour, hours: Length }
type Action = send(Shift) | resend_first | forget(Shift) | lose_power
type Actions = List<Action> where it.size <= 16

fn Shift.to(self) -> Int { @from + @hours }

fn listing_of(saved: [Shift]) -> Text {
  lines = Sender.all.filter_map(sender => {
    own = saved.filter(it => it.sender == sender)
    (from, to) = (try own.map(it => it.from).min(), try own.map(it => it.to()).max())
    times = "from=2020-01-01T0{from}:00:00.000Z to=2020-01-01T0{to}:00:00.000Z"
    "\n{sender.callsign} logs={own.size} entries={2 * own.size} {times}"
  })

  "OK {lines.size}{lines.join("")}"
}

fn send_shift(edit saved: List<Shift>, shift: Shift) {
  reply = send(shift.sender.name, shift_log(shift.from, shift.to()))
  others = saved.filter(
    it => not (it.sender == shift.sender and it.from == shift.from and it.to() < shift.to())
  )
  if saved.has(shift) {
    expect reply == "OK duplicate"
  } else if others.any(
    it => it.sender == shift.sender and it.from < shift.to() and shift.from < it.to()
  ) {
    expect reply.starts_with("ERR overlap ")
  } else {
    expect reply == if others.size < saved.size { "OK extended" } else { "OK saved" }
    saved = others + [shift]
  }
}

test "the saved logs agree with a plain list" (actions: Actions) {
  with_server(() => {
    for sender in Sender.all { log_in(sender.name, sender.callsign) }
    var saved = List<Shift>()
    for action in actions {
      match action {
        :send(shift) => send_shift(edit saved, shift)
        :resend_first => if saved.first() is some(shift) { send_shift(edit saved, shift) }
        :forget(shift) => {
          kept = saved.filter(
            it => it.sender != shift.sender or it.from < shift.from or it.to() > shift.to()
          )
          expect send(shift.sender.name, "FORGET {hours(shift.from, shift.to())}")
            == "OK {saved.size - kept.size}"
          saved = kept
        }
        :lose_power => {
          power_loss()
          start([])
          for sender in Sender.all {
            close(sender.name)
            log_in(sender.name, sender.callsign)
          }
        }
      }

      expect send("ann", "STATIONS") == listing_of(saved)
    }
  })
}

// ## Sharing the server

test "a station may have 16 connections, and gets one back when it closes" {
  with_server(() => {
    replies = simulate(only: [], () => {
      tasks.map_index(17, i => send("ann {i}", "LOGIN {token_of("K1ANN")}"))
    })

    expect replies.count(it => it == "OK K1ANN") == 16
    expect replies.has("ERR busy your station has too many connections open")
    log_in("bob", "K1BOB")

    // Each of the 16 can ask for a report at once.
    admitted = List.filled_by(17, i => i).filter(i => replies[i] == "OK K1ANN")
    expect tasks.map(admitted, i => send("ann {i}", "LINKS")).all(it => it == "OK 0")

    close("ann {admitted[0]}")
    log_in("after a hang-up", "K1ANN")
    expect send("after a hang-up", "nonsense").starts_with("ERR syntax ")
    log_in("after an error", "K1ANN")
  })
}

// Its report is too long to be sent until the client reads it.
fn log_of_strangers() -> Text {
  entries = List.filled_by(2000, i => rx(1h, "N{i}", "0"))
  log_text(hours(1, 2), entries.join(""), errors: "0")
}

test "a station has one report under way at a time, and others don't wait for it" {
  with_server(() => {
    for connection in ["ann 1", "ann 2"] { log_in(connection, "K1ANN") }
    log_in("bob", "K1BOB")
    expect send("bob", log_of_strangers()) == "OK saved"

    _ = write_bytes("ann 1", "LINKS\n", 0s)
    expect send("ann 2", "WEAK") == ""
    expect send("bob", "WEAK") == "OK 0"

    close("ann 1")
    expect write_bytes("ann 2", "", 10s).bytes() == "OK 0\n"
  })
}

// ## Tokens

test "a station's logs stay in the reports once its token is removed" {
  with_server(() => {
    for station in club { log_in(station, station) }
    expect send("K1ANN", log_text(seconds(0, 200), anns_frames(10))) == "OK saved"
    expect send("W1RLY", log_text(seconds(0, 200), heard_from_ann(10))) == "OK saved"

    start(["TOKENS=W1RLY:{token_of("W1RLY")}"])
    expect send("ann", "LOGIN {token_of("K1ANN")}") == "ERR token no station has that token"
    log_in("relay", "W1RLY")
    expect send("relay", "STATIONS").starts_with("OK 2\nK1ANN logs=1 entries=10 ")
    expect send("relay", "LINKS") == link_to_relay(heard: 10, counted: 10)
  })
}

// All that a stranger and Ann are told, on a server where Bob has this token.
fn replies_to_others(bobs_token: Str) -> List<Text> {
  var replies = List<Text>()
  with_tokens("K1ANN:{token_of("K1ANN")},K1BOB:{bobs_token}", () => {
    expect send("bob", "LOGIN {bobs_token}") == "OK K1BOB"
    expect send("bob", shift_log(1, 2)) == "OK saved"
    for guess in ["K1BOB", "the-long-secret-", "the-long-secret-two", "the-long-secret-one!"] {
      replies.push(send(guess, "LOGIN {guess}"))
    }

    log_in("ann", "K1ANN")
    for request in [shift_log(1, 2), shift_log(1, 3), "FORGET {hours(0, 1)}"] {
      replies.push(send("ann", request))
    }

    for request in [
      "STATIONS", "LINKS", "WEAK", "ONEWAY", "COLLISIONS", "HELPERS", "CLOCKS", "LOGIN K1BOB",
    ] {
      replies.push(send("ann", request))
    }
  })

  replies
}

test "no reply to anyone else depends on a station's token" {
  expect replies_to_others("the-long-secret-one")
    == replies_to_others("and-quite-another-one-altogether")
}
