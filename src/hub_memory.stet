// The hub's memory budget. Once three quarters of the limit is in use, the runtime ends whichever
// connection next needs more, so the hub has to act before that.
//
// Memory is *short* when less is free than is set aside below, and then the tools that are furthest
// behind are removed. It's *full* when even that wouldn't help, and then the relay keeps no more.
part of hub

// With less, there would be little room for breakpoints beside what's set aside below.
pub const least_memory_limit = 128 << 20

// What an event may need while it runs, unless it moves many breakpoints. The largest stop, with a
// line for each tool, takes 21 MiB.
const memory_for_event = 24 << 20

// Enough for the game and every tool to have one of the longest lines on its way.
const memory_for_lines = 20 << 20

const line_overhead = 96  // About what it takes to keep a line, besides its bytes.

pub fn is_memory_limit_too_low() -> Bool {
  runtime.read(:memory_limit) is some(limit) and limit < least_memory_limit
}

// Returns how many bytes the shared state could grow by before the runtime acts.
fn measure_headroom() -> Int {
  headroom = read_headroom()
  if not shared_state.read(Shared, state => state.would_be_short(headroom)) { return headroom }

  // What one change removes is only freed by the next.
  shared_state.change(Shared, (_, _) => {})
  read_headroom()
}

fn read_headroom() -> Int {
  limit = runtime.read(:memory_limit) else return Size.max_items()
  kept = runtime.read(:memory_long_lived) else panic("a runtime that has a limit measures its use")
  limit / 4 * 3 - kept
}

// These bytes are held by the connections, so the headroom doesn't allow for them.
fn Hub.memory_being_sent(self) -> Int {
  var total = 0
  @outboxes.each((_, outbox) => total += outbox.sending)
  total
}

fn Hub.would_be_short(self, headroom: Int) -> Bool {
  @is_short_with(headroom - @memory_being_sent())
}

// Call this before each event, with the headroom that has just been measured.
fn Hub.begin_event(edit self, edit tx: Tx, headroom: Int) {
  @free_memory = headroom - @memory_being_sent()
  @make_room(edit tx)
  @deliver(edit tx)  // For any client that had to be removed.
}

// Call this before the line is added, so that a tool that keeps up isn't taken to be behind by it.
fn Hub.make_room_for(edit self, edit tx: Tx, line: Str) {
  @free_memory -= line.size + line_overhead
  @make_room(edit tx)
}

// Removes the clients that are furthest behind until there's enough memory. That's never the game,
// and nobody is removed while their lines are within what's set aside for them.
fn Hub.make_room(edit self, edit tx: Tx) {
  claim @relay.game_client() == (old @relay).game_client()

  while @is_short_with(@free_memory) and @removable_memory() > memory_for_lines {
    client = @removable().max_by(each => @memory_of(each)) else panic("there are lines")
    @free_memory += @memory_of(client)
    @remove(edit tx, client)
    tx.log_after_commit("memory is short, so client {client} is dropped for being furthest behind")
  }
}

fn Hub.is_short_with(self, free: Int) -> Bool {
  free < max(memory_for_event, @relay.memory_to_move()) + memory_for_lines
}

// If the relay kept any more then, a client might have no room to leave. The first test follows
// from the second, but is much cheaper.
fn Hub.is_memory_full(self) -> Bool {
  @is_short_with(@free_memory) and @is_short_with(@free_memory + @removable_memory())
}

// The tools, and whoever has left but is still being sent their last lines.
fn Hub.removable(self) -> List<ClientId> {
  claim every client in result { not @relay.is_game(client) }

  @outboxes.keys_where((client, _) => @relay.connected_game() != client)
}

fn Hub.removable_memory(self) -> Int { @removable().sum(client => @memory_of(client)) }

fn Hub.memory_of(self, client: ClientId) -> Int {
  outbox = @outboxes.at(client)
  outbox.size + outbox.line_count() * line_overhead + outbox.sending
}
