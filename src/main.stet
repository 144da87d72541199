// relay --listen HOST:PORT
//
// Lets several debugging tools share one game's debug connection. PROTOCOL.md says what the game
// and the tools send.

import cli
import net
import tasks
import server/listener
import ./hub { Shared }
import ./talk

data Options is cli.Cli {
  listen: net.Address,  // where the game and the tools connect
}

// The exit code is 2 for a bad option, and 1 for any other failure.
fn main() {
  Options { listen: address } = cli.read<Options>("relay")
  with Shared = hub.new() {
    has_listened = listener.serve(
      address.host,
      address.port,
      talk.options,
      port => Console.line("listening on {address.line_with_port(port)}"),
      connection => talk.handle_connection(edit connection),
      talk.send_goodbye,
    )
    if not has_listened { tasks.quit(1) }
  }
}
