// The state that all connections share: the relay, and an outbox for each client. Each event is one
// change, so every client sees the events in the same order. This file has the clients' coming and
// going, and the posting of their lines. Its parts budget the memory, pace the game and read lines.
part hub_memory, hub_pacing, hub_reading

import runtime
import shared_state { SharedState, Table, Tx, Visitor }
import tasks
import ./heads { read_head }
import ./messages { BadLine, ClientId, Command, Flaw, Goodbye, Hello, Order, Rejection, line_of }
import ./outbox { Outbox }
import ./relay { Relay }

// This counts those that have left the relay, since each keeps its outbox until it has read it.
const max_clients = 32

const outbox_changed = tasks.Notify.new()
const client_removed = tasks.Notify.new()
pub const game_left = tasks.Notify.new()

pub shared port Shared = SharedState<Hub>

pub type Hub {
  relay: Relay = Relay.new(),
  outboxes: Table<ClientId, Outbox> = Table(),
  last_client: ClientId = 0,
  max_outbox_size: Size,                // A client that falls further behind is dismissed.
  free_memory: Int = Size.max_items(),  // As measured before this event, less what it has posted.
}
  claim @relay.is_consistent()
  claim @outboxes.size() <= max_clients

fn Hub.visit_tables(edit self, edit visitor: Visitor) {
  @relay.visit_tables(edit visitor)
  @outboxes.visit_with_rows(edit visitor, Outbox.visit_tables)
}

// A test can have a small limit, which slow clients soon reach.
pub fn Hub.new(max_outbox_size: Size = 64 << 20) -> Hub { Hub { max_outbox_size } }

pub fn new() -> SharedState<Hub> { shared_state.new(Hub.new(), Hub.visit_tables) }

// Is woken when the client's outbox gets a line or is closed.
pub fn changes_for(client: ClientId) -> tasks.Notify { outbox_changed.derive(client) }

// Is woken when the client is removed, and its connection has to end at once.
pub fn removal_of(client: ClientId) -> tasks.Notify { client_removed.derive(client) }

// Makes a change that may write letters, within the memory that's free.
pub fn run_event<R: Owned, E>(event: pure fn(edit Hub, edit Tx) -> R fails E) -> R fails E {
  headroom = measure_headroom()
  shared_state.change(Shared, (state, tx) => {
    state.begin_event(edit tx, headroom)
    outcome = event(edit state, edit tx)
    state.deliver(edit tx)
    outcome
  })
}

pub fn Hub.join(edit self, hello: Hello) -> ClientId fails Goodbye {
  if @outboxes.size() >= max_clients { fail Goodbye { reason: :full } }
  @last_client += 1
  client = @last_client
  @outboxes.put(client, Outbox())
  @relay.join(client, hello)
  client
}

// A client goes in two steps. First it leaves, which takes it out of the relay with its hold and
// its breakpoints, though it's still sent the lines in its outbox. It's safe to call this again.
pub fn Hub.leave(edit self, edit tx: Tx, client: ClientId) {
  claim (old @relay).is_game(client) or @relay.game_client() == (old @relay).game_client()

  if @has_left(client) { return }
  @outboxes.at_to_edit(client).close()
  tx.wake_all(changes_for(client))
  if @relay.connected_game() == client { tx.wake_all(game_left) }
  @relay.leave(client)
}

// The same, with a goodbye as the client's last line.
fn Hub.dismiss(edit self, edit tx: Tx, client: ClientId, goodbye: Goodbye) {
  if @has_left(client) { return }
  @outboxes.at_to_edit(client).push(goodbye.line())
  @leave(edit tx, client)
}

// Second, it's removed with any lines that are left, and its connection ends if it hasn't already.
// This takes the first step too, if that's still needed.
pub fn Hub.remove(edit self, edit tx: Tx, client: ClientId) {
  claim (old @relay).is_game(client) or @relay.game_client() == (old @relay).game_client()

  @leave(edit tx, client)
  @outboxes.remove(client)
  tx.wake_all(removal_of(client))
}

pub fn Hub.has_left(self, client: ClientId) -> Bool { @outboxes.get(client)?.is_closed else true }

pub fn Hub.is_removed(self, client: ClientId) -> Bool { not @outboxes.has(client) }

pub fn Hub.empty_outbox(edit self, client: ClientId) {
  if edit @outboxes.get_to_edit(client) is some(outbox) { outbox.empty() }
}

pub fn Hub.has_game(self) -> Bool { @relay.connected_game() is not none }

pub fn Hub.has_output(self, client: ClientId) -> Bool {
  @outboxes.get(client) is some(outbox) and outbox.line_count() > 0
}

pub fn Hub.take_output(edit self, client: ClientId) -> Text {
  edit outbox = @outboxes.get_to_edit(client) else return ""
  outbox.take_batch()
}

pub fn Hub.finish_sending(edit self, client: ClientId) {
  if edit @outboxes.get_to_edit(client) is some(outbox) { outbox.finish_sending() }
}

// Posts the letters that the relay has written. Call this after each event.
pub fn Hub.deliver(edit self, edit tx: Tx) {
  // Delivering may dismiss a client, and then the relay has more to say.
  loop {
    letters = @relay.take_letters()
    if letters.is_empty() { return }

    // Each letter is freed as it's posted, since each has its own copy of a stop's variables.
    for letter in take letters {
      match take letter {
        :to_tool(tool, notice) => @post(edit tx, tool, line_of(notice))
        :to_game(game, order) => @post_order(edit tx, game, order)
        :dismiss(client, goodbye) => @dismiss(edit tx, client, goodbye)
      }
    }
  }
}

fn Hub.post(edit self, edit tx: Tx, client: ClientId, take line: Text) {
  if @has_left(client) { return }
  if @outboxes.at(client).size + line.size > @max_outbox_size {
    return @dismiss(edit tx, client, Goodbye { reason: :too_slow })
  }

  @make_room_for(edit tx, line)
  if @has_left(client) { return }
  @outboxes.at_to_edit(client).push(line)
  tx.wake_all(changes_for(client))
}
