// TOKENS=CALLSIGN:token,… stations --listen HOST:PORT [--data DIR]
//
// Collects packet radio logs, and reports on who hears whom. README.md describes the protocol.
import cli
import net
import system
import tasks
import server/config
import server/listener
import server/saved_state
import ./members
import ./saving
import ./state { database }
import ./talk

data Options is cli.Cli {
  listen: net.Address,  // where members connect
  data: cli.File?,      // the folder that holds the logs (data by default)
}

// The saved logs change in just one way, which is for a station that has logged in.
claim never uses saved_state.Database.change except [saving.save]
claim never uses saving.save except [talk.converse]
claim never uses state.State.new

fn run_listener(address: net.Address, tokens: config.Tokens) {
  has_listened = listener.serve(
    address.host,
    address.port,
    talk.options,
    port => Console.line("listening on {address.line_with_port(port)}"),
    connection => talk.handle_connection(edit connection, tokens),
    talk.send_goodbye,
  )
  if not has_listened { tasks.quit(1) }
}

fn main() {
  system.private_file_modes()
  options = cli.read<Options>("stations")
  tokens = members.read_tokens()
  data: Path = options.data?.path() else "data"
  with saved_state.Store = database.open_in(data) {
    database.upkeep().run(() => run_listener(options.listen, tokens))
  }
}
