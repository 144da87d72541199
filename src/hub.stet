// The state that all connections share: the relay, and an outbox for each client. Each event is one
// change, so every client sees the events in the same order.
part hub_memory

import runtime
import shared_state { SharedState, Table, Tx, Visitor }
import tasks
import ./heads { read_head }
import ./messages { BadLine, ClientId, Command, Flaw, Goodbye, Hello, Order, Rejection, line_of }
import ./outbox { Outbox }
import ./relay { Relay }

// This counts those that have left the relay, since each keeps its outbox until it has read it.
const max_clients = 32

// In place of `max_outbox_size`, for when the game counts as busy or behind in a full relay.
const allowance_when_full = 2 << 20

const outbox_changed = tasks.Notify.new()
const client_removed = tasks.Notify.new()
pub const game_left = tasks.Notify.new()

pub shared port Shared = SharedState<Hub>

pub type Hub {
  relay: Relay = Relay.new(),
  outboxes: Table<ClientId, Outbox> = Table(),
  last_client: ClientId = 0,
  max_outbox_size: Size,                // A client that falls further behind is dismissed.
  free_memory: Int = Size.max_items(),  // As measured before this event, less what it has posted.
}
  claim @relay.is_consistent()
  claim @outboxes.size() <= max_clients

fn Hub.visit_tables(edit self, edit visitor: Visitor) {
  @relay.visit_tables(edit visitor)
  @outboxes.visit_with_rows(edit visitor, Outbox.visit_tables)
}

// A test can have a small limit, which slow clients soon reach.
pub fn Hub.new(max_outbox_size: Size = 64 << 20) -> Hub { Hub { max_outbox_size } }

pub fn new() -> SharedState<Hub> { shared_state.new(Hub.new(), Hub.visit_tables) }

// Is woken when the client's outbox gets a line or is closed.
pub fn changes_for(client: ClientId) -> tasks.Notify { outbox_changed.derive(client) }

// Is woken when the client is removed, and its connection has to end at once.
pub fn removal_of(client: ClientId) -> tasks.Notify { client_removed.derive(client) }

// Makes a change that may write letters, within the memory that's free.
pub fn run_event<R: Owned, E>(event: pure fn(edit Hub, edit Tx) -> R fails E) -> R fails E {
  headroom = measure_headroom()
  shared_state.change(Shared, (state, tx) => {
    state.begin_event(edit tx, headroom)
    outcome = event(edit state, edit tx)
    state.deliver(edit tx)
    outcome
  })
}

pub fn Hub.join(edit self, hello: Hello) -> ClientId fails Goodbye {
  if @outboxes.size() >= max_clients { fail Goodbye { reason: :full } }
  @last_client += 1
  client = @last_client
  @outboxes.put(client, Outbox())
  @relay.join(client, hello)
  client
}

// Acts on a line that a client sent after its hello.
pub fn Hub.receive(edit self, edit tx: Tx, client: ClientId, line: [u8]) {
  if @has_left(client) { return }
  if @relay.is_game(client) {
    @receive_report(edit tx, client, line)
  } else if @relay.is_loading(client) {
    @receive_loading_report(edit tx, client, line)
  } else {
    // A tool stays, since a typing mistake shouldn't cost it its breakpoints or its hold.
    @receive_request(client, line) catch rejection { @relay.reject(client, rejection) }
  }
}

// The same, for a line that was too long to read more than the start of.
pub fn Hub.receive_too_long(edit self, edit tx: Tx, client: ClientId, start: [u8]) {
  if @relay.is_game(client) {
    @receive_bad_line(edit tx, client, start, :too_long)
  } else if @relay.is_loading(client) {
    @dismiss(edit tx, client, Goodbye { reason: :too_long })
  } else {
    @relay.reject(client, Rejection { id: none, reason: :too_long })
  }
}

fn Hub.receive_bad_line(edit self, edit tx: Tx, game: ClientId, line: [u8], flaw: Flaw) {
  proved require @relay.is_game(game)

  @relay.handle_bad_line(BadLine { flaw, head: read_head(line) }) catch goodbye {
    @dismiss(edit tx, game, goodbye)
  }
}

fn Hub.receive_report(edit self, edit tx: Tx, game: ClientId, line: [u8]) {
  proved require @relay.is_game(game)

  report = messages.parse_report(line) catch e {
    return @receive_bad_line(edit tx, game, line, :bad_message(e.public_message()))
  }

  if report is :source(script) and @is_memory_full() { return @relay.refuse_source(script.file) }
  @relay.handle_report(report)
}

fn Hub.receive_loading_report(edit self, edit tx: Tx, game: ClientId, line: [u8]) {
  proved require @relay.is_loading(game)

  report = messages.parse_loading_report(line) catch e {
    return @dismiss(edit tx, game, messages.bad_message(e))
  }

  if report is :source(script) and @is_memory_full() { return @relay.refuse_source(script.file) }
  @relay.handle_loading_report(report)
}

fn Hub.receive_request(edit self, tool: ClientId, line: [u8]) fails Rejection {
  request = messages.parse_request(line)
  if can_flood(request.command.value) and @is_game_busy() {
    fail Rejection { id: request.id, reason: :game_busy }
  }

  if request.command.value is :set(_) and @is_memory_full() {
    fail Rejection { id: request.id, reason: :too_many, detail: "the relay is short of memory" }
  }

  @relay.handle_request(tool, request)
}

// Refusing these while the game is behind keeps any tool from getting it dismissed. The others can
// only undo a `set`, or send the game two small orders for each stop.
table can_flood(command: Command) -> Bool {
  :ask(_) or :set(_) => true
  :clear(_) or :list or :pause or :resume(_) or :step(_) or :jump(_) => false
}

fn Hub.is_game_busy(self) -> Bool {
  @relay.game_client() is some(game) and @outboxes.at(game).size > @game_allowance() / 8
}

// The game is busy once it has an eighth of this to read, and behind once it has half.
fn Hub.game_allowance(self) -> Size {
  if @is_memory_full() { min(@max_outbox_size, allowance_when_full) } else { @max_outbox_size }
}

// A client goes in two steps. First it leaves, which takes it out of the relay with its hold and
// its breakpoints, though it's still sent the lines in its outbox. It's safe to call this again.
pub fn Hub.leave(edit self, edit tx: Tx, client: ClientId) {
  claim (old @relay).is_game(client) or @relay.game_client() == (old @relay).game_client()

  if @has_left(client) { return }
  @outboxes.at_to_edit(client).close()
  tx.wake_all(changes_for(client))
  if @relay.connected_game() == client { tx.wake_all(game_left) }
  @relay.leave(client)
}

// The same, with a goodbye as the client's last line.
fn Hub.dismiss(edit self, edit tx: Tx, client: ClientId, goodbye: Goodbye) {
  if @has_left(client) { return }
  @outboxes.at_to_edit(client).push(goodbye.line())
  @leave(edit tx, client)
}

// Second, it's removed with any lines that are left, and its connection ends if it hasn't already.
// This takes the first step too, if that's still needed.
pub fn Hub.remove(edit self, edit tx: Tx, client: ClientId) {
  claim (old @relay).is_game(client) or @relay.game_client() == (old @relay).game_client()

  @leave(edit tx, client)
  @outboxes.remove(client)
  tx.wake_all(removal_of(client))
}

pub fn Hub.has_left(self, client: ClientId) -> Bool { @outboxes.get(client)?.is_closed else true }

pub fn Hub.is_removed(self, client: ClientId) -> Bool { not @outboxes.has(client) }

pub fn Hub.empty_outbox(edit self, client: ClientId) {
  if edit @outboxes.get_to_edit(client) is some(outbox) { outbox.empty() }
}

pub fn Hub.has_game(self) -> Bool { @relay.connected_game() is not none }

pub fn Hub.has_output(self, client: ClientId) -> Bool {
  @outboxes.get(client) is some(outbox) and outbox.line_count() > 0
}

pub fn Hub.take_output(edit self, client: ClientId) -> Text {
  edit outbox = @outboxes.get_to_edit(client) else return ""
  outbox.take_batch()
}

pub fn Hub.finish_sending(edit self, client: ClientId) {
  if edit @outboxes.get_to_edit(client) is some(outbox) { outbox.finish_sending() }
}

// Posts the letters that the relay has written. Call this after each event.
pub fn Hub.deliver(edit self, edit tx: Tx) {
  // Delivering may dismiss a client, and then the relay has more to say.
  loop {
    letters = @relay.take_letters()
    if letters.is_empty() { return }

    // Each letter is freed as it's posted, since each has its own copy of a stop's variables.
    for letter in take letters {
      match take letter {
        :to_tool(tool, notice) => @post(edit tx, tool, line_of(notice))
        :to_game(game, order) => @post_order(edit tx, game, order)
        :dismiss(client, goodbye) => @dismiss(edit tx, client, goodbye)
      }
    }
  }
}

fn Hub.post(edit self, edit tx: Tx, client: ClientId, take line: Text) {
  if @has_left(client) { return }
  if @outboxes.at(client).size + line.size > @max_outbox_size {
    return @dismiss(edit tx, client, Goodbye { reason: :too_slow })
  }

  @make_room_for(edit tx, line)
  if @has_left(client) { return }
  @outboxes.at_to_edit(client).push(line)
  tx.wake_all(changes_for(client))
}

// The game's own lines mustn't get it dismissed as too slow, which would end every hold. So once
// its outbox is half full, their errors are left out, and the orders that a source can cause wait.
fn Hub.post_order(edit self, edit tx: Tx, game: ClientId, order: Order) {
  outbox = @outboxes.get(game) else return
  room = @game_allowance() / 2 - outbox.size
  has_backlog = not outbox.backlog.is_empty()
  is_behind = room < 0 or has_backlog
  match order {
    :error(_) => {
      line = line_of(order)
      if line.size <= room { @post(edit tx, game, line) }
    }
    :set(wanted) if is_behind => @outboxes.at_to_edit(game).backlog.set(wanted.at)
    :clear(unwanted) if is_behind => @outboxes.at_to_edit(game).backlog.clear(unwanted.at)
    else => {
      if has_backlog { @post_backlog(edit tx, game) }
      @post(edit tx, game, line_of(order))
    }
  }
}

fn Hub.post_backlog(edit self, edit tx: Tx, game: ClientId) {
  for order in @outboxes.at_to_edit(game).backlog.take_orders() {
    @post(edit tx, game, line_of(order))
  }
}
