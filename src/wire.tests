// Runs a real hub beside a random session, and gives it the session's events as lines of JSON. Each
// client has to read exactly the letters that the session has checked, and is dismissed exactly
// when one of them doesn't fit in its outbox.
import shared_state { Tx }
import ./hub { Hub }
import ./messages { ClientId, Goodbye, Hello, Order, Place, line_of }
import ./relay { Letter }

// The model of an outbox.
data Pipe {
  unread: Text = "",
  waiting: List<Order> = [],
  is_closed: Bool = false,
  is_stalled: Bool = false,
}

fn place_in(order: Order) -> Place {
  match order {
    :set(about) | :clear(about) => about.at
    else => panic("only these wait")
  }
}

// What the waiting orders come to. Only a place's first and last matter.
fn Pipe.due_lines(self) -> List<Text> {
  var sets = List<Order>(), clears = List<Order>()
  for place in Set.of(@waiting.map(place_in)).keys().sorted() {
    orders = @waiting.filter(order => place_in(order) == place)
    (first, last) = (orders[0], orders[orders.size - 1])
    if first is :clear(_) {
      if last is :set(_) { sets.push(first) } else { clears.push(first) }
    }

    if last is :set(_) { sets.push(last) }
  }

  (sets + clears).map(order => line_of(order))
}

pub type Wire {
  hub: Hub,
  pub readonly limit: Size,
  pipes: Map<ClientId, Pipe> = Map(),
  dismissed: Deque<ClientId> = Deque(),  // The session has yet to act on their leaving.
}

pub fn Wire.new(limit: Size) -> Wire { Wire { hub: Hub.new(limit), limit } }

pub fn Wire.connect(edit self, client: ClientId, hello: Hello) {
  var tx = Tx.for_test()
  expect @hub.join(hello) == client
  @hub.deliver(edit tx)
  @pipes[client] = Pipe {}
}

pub fn Wire.send(edit self, client: ClientId, line: [u8]) {
  var tx = Tx.for_test()
  @hub.receive(edit tx, client, line)
  @hub.deliver(edit tx)
}

// A dismissed client's connection lasts until it has read its goodbye. Nobody else may have to wait
// for that, so the hub hears nothing of it here.
pub fn Wire.leave(edit self, client: ClientId) {
  if not @pipes[client].is_closed { @disconnect(client) }
}

fn Wire.disconnect(edit self, client: ClientId) {
  @read(client)
  var tx = Tx.for_test()
  @hub.remove(edit tx, client)
  @hub.deliver(edit tx)
  @pipes.swap_remove(client)
}

pub fn Wire.expect_letter(edit self, letter: Letter) {
  match letter {
    :to_tool(tool, notice) => @expect_line(tool, line_of(notice))
    :to_game(game, order) if order is :error(_) => {
      line = line_of(order)
      if @pipes[game].unread.size + line.size <= @limit / 2 { @expect_line(game, line) }
    }
    :to_game(game, order) if order is :set(_) | :clear(_) and @is_behind(game) => {
      @pipes[game].waiting.push(order)
    }
    :to_game(game, order) => {
      for line in @pipes[game].due_lines() { @expect_line(game, line) }
      @pipes[game].waiting = []
      @expect_line(game, line_of(order))
    }
    :dismiss(client, goodbye) => @expect_goodbye(client, goodbye)
  }
}

fn Wire.is_behind(self, game: ClientId) -> Bool {
  @pipes[game].unread.size > @limit / 2 or not @pipes[game].due_lines().is_empty()
}

fn Wire.expect_line(edit self, client: ClientId, line: Str) {
  edit pipe = @pipes[client]
  if pipe.is_closed { return }
  if pipe.unread.size + line.size <= @limit { return pipe.unread.add(line) }
  @expect_goodbye(client, Goodbye { reason: :too_slow })
}

fn Wire.expect_goodbye(edit self, client: ClientId, goodbye: Goodbye) {
  edit pipe = @pipes[client]
  pipe.unread.add(goodbye.line())
  pipe.is_closed = true
  @dismissed.push_back(client)
}

pub fn Wire.next_dismissed(edit self) -> ClientId? { @dismissed.pop_front() }

pub fn Wire.is_busy(self, game: ClientId) -> Bool { @pipes[game].unread.size > @limit / 8 }

// Makes one of the clients stop reading, or start again.
pub fn Wire.toggle_stall(edit self, pick: Size) {
  if @pipes.is_empty() { return }
  edit pipe = @pipes[@pipes.keys()[pick % @pipes.size]]
  pipe.is_stalled = not pipe.is_stalled
}

// Call this once the session has acted on every dismissal.
pub fn Wire.let_clients_read(edit self) {
  for client in @pipes.keys() {
    expect @hub.has_left(client) == @pipes[client].is_closed
    if not @pipes[client].is_stalled { @read(client) }
  }

  for client in @pipes.keys() {
    if @pipes[client].is_closed and not @pipes[client].is_stalled { @disconnect(client) }
  }
}

fn Wire.read(edit self, client: ClientId) {
  var output = ""
  while @hub.has_output(client) { output.add(@hub.take_output(client)) }
  edit pipe = @pipes[client]
  if not pipe.is_closed { pipe.unread.add(pipe.due_lines().join("")) }
  pipe.waiting = []
  expect output == replace(edit pipe.unread, "")
}
