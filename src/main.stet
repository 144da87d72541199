// relay --listen HOST:PORT
//
// Lets several debugging tools share one game's debug connection. PROTOCOL.md says what the game
// and the tools send. With TOKENS=name:token,… in the environment, each has to give a token.

import cli
import net
import settings
import tasks
import server/config
import server/listener
import ./hub { Shared }
import ./talk

data Options is cli.Cli {
  listen: net.Address,  // where the game and the tools connect
}

// A debugger can do anything to the game, so only this machine may connect without a token.
fn read_tokens(address: net.Address) -> config.Tokens? {
  if settings.has("TOKENS") { return config.tokens_from_env("TOKENS") }
  if net.is_loopback(address.host) { return none }
  fail config.exit_error(2, "set TOKENS to listen on an address that other machines can reach")
}

// The exit code is 2 for a bad option, and 1 for any other failure.
fn main() {
  Options { listen: address } = cli.read<Options>("relay")
  tokens = read_tokens(address)
  with Shared = hub.new() {
    has_listened = listener.serve(
      address.host,
      address.port,
      talk.options,
      port => Console.line("listening on {address.line_with_port(port)}"),
      connection => talk.handle_connection(edit connection, tokens),
      talk.send_goodbye,
    )
    if not has_listened { tasks.quit(1) }
  }
}
