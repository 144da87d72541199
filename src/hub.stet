// The state that all connections share: the relay, and an outbox for each client. Each event is one
// change, so every client sees the events in the same order.
import json
import shared_state { Queue, SharedState, Table, Tx, Visitor }
import tasks
import ./messages { ClientId, Goodbye, Hello, Report, line_of }
import ./relay { Relay }

const batch_size = 64 << 10
const outbox_changed = tasks.Notify.new()

pub shared port Shared = SharedState<Hub>

pub type Hub {
  relay: Relay = Relay.new(),
  outboxes: Table<ClientId, Outbox> = Table(),
  last_client: ClientId = 0,
}

// What a client has yet to be sent. Once it's closed, the client has left the relay, and its
// connection ends after these lines.
type Outbox { lines: Queue<Text> = Queue(), is_closed: Bool = false }

fn Outbox.visit_tables(edit self, edit visitor: Visitor) { @lines.visit(edit visitor) }

fn Hub.visit_tables(edit self, edit visitor: Visitor) {
  @relay.visit_tables(edit visitor)
  @outboxes.visit_with_rows(edit visitor, Outbox.visit_tables)
}

pub fn new() -> SharedState<Hub> { shared_state.new(Hub {}, Hub.visit_tables) }

// Is woken when the client's outbox gets a line or is closed.
pub fn changes_for(client: ClientId) -> tasks.Notify { outbox_changed.derive(client) }

pub fn Hub.join(edit self, edit tx: Tx, hello: Hello) -> ClientId fails Goodbye {
  @last_client += 1
  client = @last_client
  @outboxes.put(client, Outbox {})
  @relay.join(client, hello)
  @deliver(edit tx)
  client
}

// Acts on a line that a client sent after its hello.
pub fn Hub.receive(edit self, edit tx: Tx, client: ClientId, line: [u8]) {
  if @is_closed(client) { return }
  if @relay.is_game(client) {
    // Skipping the line could leave the game stopped with nobody told, so the game has to go.
    @relay.handle_report(json.decode_strict<Report>(line)) catch e {
      @dismiss(edit tx, client, messages.bad_message(e))
    }
  } else {
    // A tool stays, since a typing mistake shouldn't cost it its breakpoints or its hold.
    @relay.handle_request(client, messages.parse_request(line)) catch rejection {
      @relay.reject(client, rejection)
    }
  }

  @deliver(edit tx)
}

// Takes the client out of the relay. It's safe to call this again.
pub fn Hub.close(edit self, edit tx: Tx, client: ClientId) {
  @dismiss(edit tx, client, none)
  @deliver(edit tx)
}

// Drops all that's left of a client whose connection has ended.
pub fn Hub.forget(edit self, edit tx: Tx, client: ClientId) {
  @close(edit tx, client)
  @outboxes.remove(client)
}

pub fn Hub.is_closed(self, client: ClientId) -> Bool { @outboxes.get(client)?.is_closed else true }

pub fn Hub.has_output(self, client: ClientId) -> Bool { not @outboxes.at(client).lines.is_empty() }

// Returns the next whole lines to send.
pub fn Hub.take_output(edit self, client: ClientId) -> Text {
  edit outbox = @outboxes.at_to_edit(client)
  var batch = ""
  while batch.size < batch_size { batch.add(outbox.lines.pop_front() else break) }
  batch
}

fn Hub.deliver(edit self, edit tx: Tx) {
  for letter in @relay.take_letters() {
    match letter {
      :to_tool(tool, notice) => @post(edit tx, tool, line_of(notice))
      :to_game(game, order) => @post(edit tx, game, line_of(order))
      :dismiss(client, goodbye) => @dismiss(edit tx, client, goodbye)
    }
  }
}

fn Hub.dismiss(edit self, edit tx: Tx, client: ClientId, goodbye: Goodbye?) {
  if @is_closed(client) { return }
  edit outbox = @outboxes.at_to_edit(client)
  if goodbye is some(last) { outbox.lines.push_back(last.line()) }
  outbox.is_closed = true
  tx.wake_all(changes_for(client))
  @relay.leave(client)
}

fn Hub.post(edit self, edit tx: Tx, client: ClientId, take line: Text) {
  @outboxes.at_to_edit(client).lines.push_back(line)
  tx.wake_all(changes_for(client))
}
