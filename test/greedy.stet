// One station holds all that it can on the built server. Another should still be served.
import net
import settings
import ./harness {
  ask, check_reply, frames_per_log, full_log, log_in, log_text, origin, with_server,
}

const small_memory = "768M"
const greedy_connections = 400  // More than a server with that much memory has room for.

// Opens connections for K1ANN until one is refused.
fn log_in_greedily(port: net.Port) -> List<net.Conn> {
  var clients = List<net.Conn>()
  for _ in 0..greedy_connections {
    client = net.connect("127.0.0.1", port)
    if ask(client, "LOGIN the-long-token-of-K1ANN").starts_with("ERR busy ") { break }
    clients.push(client)
  }

  clients
}

// Each is a point at which a client can leave the server holding something for it.
type Greed = idle | unfinished_log | unread_report

// Its 200,000 senders each get a line of LINKS.
fn log_of_strangers(number: Int) -> Text {
  (start, first) = (origin - 1s * (number + 1), number * frames_per_log)
  entries = List.filled_by(frames_per_log, i => "RX {start} {(first + i).hex(6)} 0\n")
  log_text(start, start + 1s, entries, errors: "0")
}

fn serve_bob_despite_ann(port: net.Port, greed: Greed) {
  with_server(port, data: greed.name, memory: small_memory, () => {
    anns = log_in_greedily(port)
    for number in 0..2 {
      check_reply(ask(anns[0], log_of_strangers(number)), "OK saved")
    }

    request: Text = match greed {
      :idle => ""
      :unfinished_log => log_of_strangers(2).trim_suffix("END")
      :unread_report => "LINKS\n"
    }

    for client in anns { _ = Net.write(client, request.bytes) }

    bob = log_in(port, "K1BOB")
    check_reply(ask(bob, full_log(:rx, 0)), "OK saved")
    check_reply(ask(bob, "LINKS").cut('\n').0, "OK 400001")
    for client in anns { Net.close(client) }
  })
}

fn main() {
  port = settings.port("PORT") else panic("PORT isn't set")
  for greed in Greed.all { serve_bob_despite_ann(port, greed) }
}
