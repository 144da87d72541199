// Handles one connection, whether it's the game's or a tool's.
import json
import net
import shared_state
import tasks
import server/auth_throttle
import server/config
import server/listener
import ./hub { Shared, run_event }
import ./messages { ClientId, Farewell, Goodbye, Hello, max_line_size }
import ./outbox { batch_size }

const max_hello_size = 4096

// How long a new game waits for the one that's connected to leave.
const restart_wait = 2s

const retry_wait = 500ms

pub const options: listener.Options = listener.Options {
  shutdown_timeout: 4s,
  files_per_connection: 0,
}

// However the connection ends, even in a panic, the client is removed.
unique type Member { client: ClientId } cleanup remove(client)

// This takes memory too, and the runtime may refuse it. Nothing else would remove the client.
fn remove(client: ClientId) {
  // Otherwise a cleanup only gets 5 seconds.
  tasks.uncanceled(forever, () => {
    while not try_to_remove(client) and not listener.is_draining() { _ = tasks.sleep(retry_wait) }
  })
}

fn try_to_remove(client: ClientId) -> Bool {
  tasks.isolated(() => {
    // This is a change of its own, since the client's lines may be what fills the memory.
    shared_state.change(Shared, (state, _) => state.empty_outbox(client))
    run_event((state, tx) => state.remove(edit tx, client))
  }) catch tasks.StopReport(_) {
    return false
  }

  true
}

fn leave(client: ClientId) { run_event((state, tx) => state.leave(edit tx, client)) }

fn is_removed(client: ClientId) -> Bool {
  shared_state.read(Shared, state => state.is_removed(client))
}

fn has_left(client: ClientId) -> Bool { shared_state.read(Shared, state => state.has_left(client)) }

fn has_game() -> Bool { shared_state.read(Shared, state => state.has_game()) }

pub fn handle_connection(edit connection: listener.Connection, tokens: config.Tokens?) {
  connection.mark_idle()
  line = connection.read_line(max_hello_size)
  client = join(connection.socket, line, tokens) catch goodbye {
    return connection.send(goodbye.line())
  }

  member = Member { client }

  // Someone may look at one stop for hours. TCP keepalive drops a client that has vanished.
  connection.idle_timeout = forever

  // A write that's waiting for a client that has been removed would hold on to its lines.
  ending = tasks.cancel_when(
    () => serve(edit connection, member.client),
    () => _ = hub.removal_of(client).wait_until(forever, () => is_removed(client)),
  )
  if is_removed(client) { fail listener.EndReason.aborted }
  if ending is some(reason) { fail reason }
}

// Reading and writing have a task each. With one, a game that's busy writing a large answer and a
// relay that's busy writing a large question would each wait for the other.
fn serve(edit connection: listener.Connection, client: ClientId) -> listener.EndReason? {
  socket = connection.socket
  (ending, _) =
    tasks.all(() => read_lines(edit connection, client), () => write_lines(socket, client))
  ending
}

fn join(socket: net.Conn, line: [u8], tokens: config.Tokens?) -> ClientId fails Goodbye {
  hello = json.decode_strict<Hello>(line) catch e { fail messages.bad_message(e) }
  if tokens is some(known) { check_token(socket, hello, known) }

  // A game that has exited still counts as connected until its last lines have been read.
  if hello is :game(game) and not game.replace {
    _ = hub.game_left.wait_until(restart_wait, () => not has_game())
  }

  run_event((state, _) => state.join(hello))
}

fn check_token(socket: net.Conn, hello: Hello, tokens: config.Tokens) fails Goodbye {
  token = hello.token() else fail Goodbye { reason: :bad_token }
  match auth_throttle.verify_token_text(socket, token, tokens) {
    :valid(_) => {}
    :invalid => fail Goodbye { reason: :bad_token }
    :try_later => fail Goodbye { reason: :try_later }
  }
}

// Returns why the connection ended, or none if the client had left the relay first.
fn read_lines(edit connection: listener.Connection, client: ClientId) -> listener.EndReason? {
  while not has_left(client) {
    read_one_line(edit connection, client) catch reason {
      leave(client)
      return reason
    }
  }

  none
}

fn read_one_line(edit connection: listener.Connection, client: ClientId) {
  connection.mark_idle()
  arrived = connection.read_line_or(
    max_line_size,
    hub.changes_for(client),
    () => has_left(client),
  ) catch :too_long {
    start = connection.buffered().first_items(max_line_size)
    run_event((state, tx) => state.receive_too_long(edit tx, client, start))
    return skip_line(edit connection, client)
  }

  line = arrived else return
  run_event((state, tx) => state.receive(edit tx, client, line))
}

// Unlike `Connection.skip_line`, this gives up once the client has left the relay.
fn skip_line(edit connection: listener.Connection, client: ClientId) {
  while not has_left(client) {
    if connection.buffered().find('\n') is some(end) { return connection.skip(end + 1) }
    connection.skip(connection.buffered_size())
    connection.mark_idle()
    _ = connection.wait_for_input_or(hub.changes_for(client), forever, () => has_left(client))
  }
}

fn write_lines(socket: net.ConnId, client: ClientId) {
  while hub.changes_for(client).wait_until(forever, () => has_work(client)) {
    batch = shared_state.change(Shared, (state, _) => state.take_output(client))
    if batch.is_empty() or Net.write(socket, batch) is not :sent { break }
    if batch.size > batch_size {
      shared_state.change(Shared, (state, _) => state.finish_sending(client))
    }
  }

  leave(client)
}

fn has_work(client: ClientId) -> Bool {
  shared_state.read(Shared, state => state.has_output(client) or state.has_left(client))
}

// The listener calls this whenever a connection ends, unless handle_connection returned normally.
pub fn send_goodbye(socket: net.Conn, ending: listener.EndReason) {
  reason: Farewell = match ending {
    :full => :full
    :draining => :shutting_down
    :too_long => :too_long
    :idle | :stopped(_) | :closed | :aborted => return
  }

  _ = Net.write(socket, Goodbye { reason }.line())
}
