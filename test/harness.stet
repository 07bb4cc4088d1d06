// What the scripts need to start the built server, and to talk to it.
import exec
import net

pub const frames_per_log = 200_000  // The most entries that a log may have.
pub const logs_in_quota = 10

pub const first_second = 1_577_836_800

const members: List<Literal> = ["K1ANN", "K1BOB", "K0", "K1", "K2", "K3", "K4", "K5", "K6"]

pub fn ask(client: net.Conn, request: Str, lines: Int = 1) -> Text {
  client.add("{request}\n".bytes)
  var reply = ""
  while reply.count("\n") < lines {
    reply.add((client.next() else panic("the connection closed after: {reply}")).utf8_lossy())
  }

  reply.trim_end()
}

pub fn check_reply(reply: Str, expected: Str) {
  if reply != expected { panic("expected {expected}, but got {reply}") }
}

// K1ANN sends a frame of 500 ms each second, and K1BOB hears them all. If her log is steady, her
// clock is 3 s fast.
pub fn full_log(
  station: Str,
  number: Int,
  frames: Int = frames_per_log,
  is_steady: Bool = false,
) -> Text {
  start = Moment.from_seconds(first_second + number * (frames_per_log + 10))
  (errors, fast) = if is_steady { ("60000 30", 3s) } else { ("20", 0s) }
  var text = "LOG {start} {start + 1s * (frames_per_log + 10)} {errors}\n"
  for i in 1..=frames {
    at = start + 1s * i
    text.add(
      if station == "K1ANN" {
        "TX {at + fast} 500 {i.hex(8)}\n"
      } else {
        "RX {at + 500ms} K1ANN {i.hex(8)}\n"
      }
    )
  }

  text + "END"
}

pub fn log_in(port: net.Port, station: Str) -> net.Conn {
  client = net.connect("127.0.0.1", port)
  check_reply(ask(client, "LOGIN the-long-token-of-{station}"), "OK {station}")
  client
}

pub fn with_server<E>(port: net.Port, data: Str = "data", memory: Setting = "4G", f: fn() fails E) {
  program = Env.get("PROGRAM") else panic("PROGRAM isn't set")
  command = exec.any_program(program, ["--listen", "127.0.0.1:{port}", "--data", data])
  var listed: Setting = "{members[0]}:the-long-token-of-{members[0]}"
  for it in members[1..] { listed = "{listed},{it}:the-long-token-of-{it}" }
  tokens = exec.EnvVar { name: "TOKENS", value: listed }

  :started(server) = exec.start(command, exec.Start {
    output: :pipe,
    error: :inherit,
    settings: [tokens, exec.EnvVar { name: "STET_MEMORY", value: memory }],
  }) else panic("the server didn't start")

  if Exec.stream(server, :output)?.next() is none { panic("the server didn't start") }

  f()
  if exec.stop(server, :term, 30s) is not :exited(0) { panic("the server didn't stop cleanly") }
}
