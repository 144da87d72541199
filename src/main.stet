// relay --listen HOST:PORT
//
// Lets several debugging tools share one game's debug connection. PROTOCOL.md says what the game
// and the tools send. With TOKENS=name:token,… in the environment, each has to give a token.

import cli
import json
import net
import settings
import tasks
import server/config
import server/listener
import ./hub { Shared }
import ./talk

const min_token_size = 16

data Options is cli.Cli {
  listen: net.Address,  // where the game and the tools connect
}

// A debugger can do anything to the game, so only this machine may connect without a token.
fn read_tokens(address: net.Address) -> config.Tokens? {
  if settings.has("TOKENS") {
    tokens = config.tokens_from_env("TOKENS")
    if token_sizes().all(size => size >= min_token_size) { return tokens }
    fail config.exit_error(2, "each token in TOKENS needs at least {min_token_size} bytes")
  }

  if net.is_loopback(address.host) { return none }
  fail config.exit_error(2, "set TOKENS to listen on an address that other machines can reach")
}

// A `config.Tokens` only keeps hashes, so this reads TOKENS again, once config has checked its
// form. That's `name:token` pairs, or a JSON object that maps each token to a name.
fn token_sizes() -> List<Int> {
  secret = settings.secret("TOKENS") else panic("TOKENS is set")
  text = secret.expose()
  if text.trim_start().starts_with("\{") {
    return json.parse(text).root().entries().map(member => member.name.size)
  }

  text.split(',').map(pair => (pair.cut(':').1 else panic("each pair has a colon")).size)
}

// The exit code is 2 for a bad option or setting, and 1 for any other failure.
fn main() {
  Options { listen: address } = cli.read<Options>("relay")
  tokens = read_tokens(address)
  if hub.is_memory_limit_too_low() {
    fail config.exit_error(2, "the memory limit has to be at least {hub.least_memory_limit >> 20}M")
  }

  with Shared = hub.new() {
    has_listened = listener.serve(
      address.host,
      address.port,
      talk.options,
      port => Console.line("listening on {address.line_with_port(port)}"),
      connection => talk.handle_connection(edit connection, tokens),
      talk.send_goodbye,
    )
    if not has_listened { tasks.quit(1) }
  }
}
