// What the scripts need to start the built server, and to talk to it.
import exec
import net

pub const frames_per_log = 200_000  // The most entries that a log may have.
pub const logs_in_quota = 10

pub const no_room = "ERR quota your station has no room left, so FORGET some old logs"

pub const origin = Moment.from_seconds(1_577_836_800)

const members: List<Literal> = ["K1ANN", "K1BOB", "K0", "K1", "K2", "K3", "K4", "K5", "K6"]

pub fn ask(client: net.Conn, request: Str, lines: Int = 1) -> Text {
  client.add("{request}\n".bytes)
  var reply = ""
  while reply.count("\n") < lines {
    reply.add((client.next() else panic("the connection closed after: {reply}")).utf8_lossy())
  }

  reply.trim_end()
}

pub fn check_reply(reply: Str, expected: Str) {
  if reply != expected { panic("expected {expected}, but got {reply}") }
}

// `errors` is the clock error, and any wander.
pub fn log_text(start: Moment, end: Moment, entries: [Text], errors: Str = "20") -> Text {
  "LOG {start} {end} {errors}\n{entries.join("")}END"
}

// A log lists its frames in TX lines, or in RX lines as heard from K1ANN.
pub type Lines = tx | rx

// It has a frame of 500 ms each second. If it's steady, its clock is 3 s fast.
pub fn full_log(
  lines: Lines,
  number: Int,
  frames: Size = frames_per_log,
  is_steady: Bool = false,
) -> Text {
  length = 1s * (frames_per_log + 10)
  start = origin + length * number
  (errors, fast) = if is_steady { ("60000 30", 3s) } else { ("20", 0s) }
  entries = List.filled_by(frames, i => {
    (at, frame) = (start + fast + 1s * (i + 1), (i + 1).hex(8))
    match lines {
      :tx => "TX {at} 500 {frame}\n"
      :rx => "RX {at + 500ms} K1ANN {frame}\n"
    }
  })

  log_text(start, start + length, entries, errors)
}

pub fn log_in(port: net.Port, station: Str) -> net.Conn {
  client = net.connect("127.0.0.1", port)
  check_reply(ask(client, "LOGIN the-long-token-of-{station}"), "OK {station}")
  client
}

pub fn with_server<E>(port: net.Port, data: Str = "data", memory: Setting = "4G", f: fn() fails E) {
  program = Env.get("PROGRAM") else panic("PROGRAM isn't set")
  command = exec.any_program(program, ["--listen", "127.0.0.1:{port}", "--data", data])
  var listed: Setting = "{members[0]}:the-long-token-of-{members[0]}"
  for it in members[1..] { listed = "{listed},{it}:the-long-token-of-{it}" }
  tokens = exec.EnvVar { name: "TOKENS", value: listed }

  :started(server) = exec.start(command, exec.Start {
    output: :pipe,
    error: :inherit,
    settings: [tokens, exec.EnvVar { name: "STET_MEMORY", value: memory }],
  }) else panic("the server didn't start")

  if Exec.stream(server, :output)?.next() is none { panic("the server didn't start") }

  f()
  if exec.stop(server, :term, 30s) is not :exited(0) { panic("the server didn't stop cleanly") }
}
