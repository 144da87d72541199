import json
import ./breakpoints
import ./messages { GameHello, Order, ToolHello }

const game = 1
const ann = 2
const bo = 3

fn team(max_outbox_size: Size) -> Hub {
  var hub = Hub { max_outbox_size }
  _ = hub.add(:game(GameHello { name: "Lantern" }))
  for name in ["ann", "bo"] { _ = hub.add(:tool(ToolHello { name })) }
  for client in [game, ann, bo] { _ = hub.take_output(client) }
  hub
}

// Runs an event with as much memory as the last one left.
fn Hub.run<R, E>(edit self, event: fn(edit Hub, edit Tx) -> R fails E) -> R fails E {
  var tx = Tx.for_test()
  outcome = event(edit self, edit tx)
  @deliver(edit tx)
  outcome
}

fn Hub.add(edit self, hello: Hello) -> ClientId { @run((hub, _) => hub.join(hello)) }

fn Hub.send_without_reading(edit self, client: ClientId, line: Str) {
  @run((hub, tx) => hub.receive(edit tx, client, line))
}

// Returns what the sender has to read afterward.
fn Hub.send(edit self, client: ClientId, line: Str) -> Text {
  @send_without_reading(client, line)
  @take_output(client)
}

fn request(kind: Str, line: Int) -> Text {
  "\{\"id\":1,\"type\":\"{kind}\",\"at\":\{\"file\":\"inn.ink\",\"line\":{line}}}"
}

const ok = `{"type":"ok","id":1}` + "\n"

test "a tool that falls too far behind is dismissed, which lets go of its hold" {
  var hub = team(max_outbox_size: 1000)
  _ = hub.send(ann, `{"id":1,"type":"pause"}`)
  _ = hub.send(game, `{"type":"stopped","cause":"pause"}`)
  for _ in 0..10 {
    _ = hub.send(bo, `{"id":1,"type":"pause"}`)
    _ = hub.send(bo, `{"id":1,"type":"resume"}`)
  }

  expect hub.has_left(ann) and not hub.has_left(bo)
  expect hub.take_output(ann).lines().last() == `{"type":"goodbye","reason":"too_slow"}`
  expect hub.take_output(game).lines().first() == `{"type":"resume"}`

  // What it had already sent is ignored.
  expect hub.send(ann, request("set", 1)) == "" and not hub.has_output(game)
}

test "what a replaced game had already sent is ignored" {
  var hub = team(max_outbox_size: 1000)
  _ = hub.send(ann, request("set", 1))
  new_game = hub.add(:game(GameHello { name: "Lantern", replace: true }))
  for client in [new_game, ann] { _ = hub.take_output(client) }

  place = `"at":{"file":"inn.ink","line":1}}`
  report = each(`{"type":"stopped","cause":"breakpoint",`, `{"type":"unfit","reason":"gone",`)
  _ = hub.send(game, report + place)
  hub.run((state, tx) => state.remove(edit tx, game))
  expect not hub.has_output(ann) and not hub.has_output(new_game)
  expect hub.send(ann, `{"id":1,"type":"pause"}`).starts_with(ok)
}

test "a tool can't flood a slow game off the relay" {
  var hub = team(max_outbox_size: 1000)
  for _ in 0..100 {
    for kind in ["set", "clear"] { _ = hub.send(ann, request(kind, 1)) }
    for kind in ["pause", "resume"] { _ = hub.send(ann, "\{\"id\":1,\"type\":\"{kind}\"}") }
    _ = hub.send(ann, `{"id":1,"type":"ask","body":0}`)
    _ = hub.take_output(bo)
  }

  expect not hub.has_left(game)
  expect hub.send(bo, request("set", 2)).contains("game_busy")
  _ = hub.take_output(game)
  expect hub.send(bo, request("set", 2)) == ok
}

test "no number of bad lines ends a hold, though the game is too busy writing to read its errors" {
  var hub = team(max_outbox_size: 1000)
  _ = hub.send(bo, `{"id":1,"type":"pause"}`)
  _ = hub.send(game, `{"type":"stopped","cause":"pause"}`)
  line = each(`{"type":"answer","id":1,"body":NaN}`, "", "\{\"{"x".repeat(2000)}\":NaN}")
  for _ in 0..100 { hub.send_without_reading(game, line) }
  expect not hub.has_left(game)

  _ = hub.send(bo, `{"id":1,"type":"resume"}`)
  expect hub.take_output(game).lines().last() == `{"type":"resume"}`
}

type BlankLines = Int where 0 <= it <= 5

test "no number of reloads ends a hold, and the game has the right places before it runs" (
  offsets: List<BlankLines>,
  reads_first: Bool,
) {
  var hub = team(max_outbox_size: 1000)
  _ = hub.send(ann, `{"id":1,"type":"set","at":{"file":"inn.ink","line":1},"text":"Hello."}`)
  _ = hub.send(bo, `{"id":1,"type":"pause"}`)
  _ = hub.send(game, `{"type":"stopped","cause":"pause"}`)

  for offset in List.filled_by(30, count => count % 2) + offsets.map(each => Int(each)) + [1] {
    lines = `"",`.repeat(offset) + `"Hello."`
    hub.send_without_reading(game, `{"type":"source","file":"inn.ink","lines":[` + lines + "]}")
  }

  expect not hub.has_left(game)
  if not reads_first { _ = hub.send(bo, `{"id":1,"type":"resume"}`) }
  var output = ""
  while hub.has_output(game) { output.add(hub.take_output(game)) }
  var installed = Set.of([1]), orders = output.lines()
  if not reads_first { expect orders.pop() == `{"type":"resume"}` }
  for order in orders {
    match json.decode<Order>(order) {
      :set(wanted) => expect installed.add(wanted.at.line)
      :clear(unwanted) => expect installed.swap_remove(unwanted.at.line)
      else => panic("the game got {order}")
    }
  }

  expect installed.keys() == [2]
}

test "a tool with all the breakpoints that it may have can still change one, and others add theirs" {
  var hub = team(max_outbox_size: 1 << 20)
  for line in 1..=breakpoints.max_per_tool { expect hub.send(ann, request("set", line)) == ok }
  expect hub.send(ann, request("set", 5000)).contains("too_many")
  expect hub.send(ann, request("set", 1)) == ok
  expect hub.send(bo, request("set", 5000)) == ok
}

test "tools that leave without reading can't pile up their outboxes without end" {
  var hub = team(max_outbox_size: 1000)
  for _ in 0..100 {
    tool = hub.add(:tool(ToolHello { name: "cy" })) catch _ { continue }
    for _ in 0..30 { hub.send_without_reading(tool, `{"id":1,"type":"list"}`) }
    expect hub.has_left(tool)
  }

  expect hub.outboxes.keys().sum(client => hub.outboxes.at(client).size) <= 32 * 1000

  // There's room again as soon as one of their connections ends.
  hub.run((state, tx) => state.remove(edit tx, bo + 1))
  _ = hub.add(:tool(ToolHello { name: "cy" }))
}

const mib = 1 << 20

// Puts a line of this size in the client's outbox.
fn Hub.fall_behind(edit self, client: ClientId, size: Int) {
  var tx = Tx.for_test()
  @post(edit tx, client, "x".repeat(size))
}

// Begins an event with this many bytes too few.
fn Hub.run_short(edit self, missing: Int) {
  var tx = Tx.for_test()
  @begin_event(edit tx, memory_for_event + memory_for_lines + @memory_being_sent() - missing)
}

test "when memory is short, just the tool that's furthest behind is removed, and it lets go" {
  var hub = team(max_outbox_size: 64 * mib)
  (worst, other) = each((ann, bo), (bo, ann))
  _ = hub.send(worst, request("set", 1))
  _ = hub.send(worst, `{"id":1,"type":"pause"}`)
  _ = hub.send(game, `{"type":"stopped","cause":"pause"}`)
  hub.fall_behind(worst, 22 * mib)
  hub.fall_behind(other, 21 * mib)

  // It makes no difference that its lines are being written, or that it has left.
  if each(true, false) { _ = hub.take_output(worst) }
  if each(true, false) { hub.run((state, tx) => state.leave(edit tx, worst)) }
  hub.run_short(missing: 0)
  expect not hub.is_removed(worst)

  hub.run_short(missing: 1)
  expect hub.is_removed(worst) and not hub.has_left(other)
  expect hub.take_output(game).lines()
    == [`{"type":"clear","at":{"file":"inn.ink","line":1}}`, `{"type":"resume"}`]
}

test "a tool that keeps up isn't removed for the size of its next line, or of its last" {
  var hub = team(max_outbox_size: 64 * mib)
  hub.fall_behind(ann, 22 * mib)
  _ = hub.take_output(ann)
  hub.finish_sending(ann)
  hub.fall_behind(bo, 21 * mib)
  hub.run_short(missing: 0)
  hub.fall_behind(ann, 22 * mib)
  expect hub.is_removed(bo) and not hub.has_left(ann)
}

test "however short memory is, the game stays, and so do tools with one long line each" {
  var hub = team(max_outbox_size: 64 * mib)
  for _ in 2..relay.max_tools { _ = hub.add(:tool(ToolHello { name: "cy" })) }
  hub.fall_behind(game, 30 * mib)
  hub.run_short(missing: 100 * mib)
  for tool in ann..ann + relay.max_tools { hub.fall_behind(tool, mib + 1000) }
  hub.run_short(missing: 100 * mib)
  for client in game..ann + relay.max_tools { expect not hub.has_left(client) }
}

const script = `{"type":"source","file":"inn.ink","lines":["","Hello."]}`

test "a full relay keeps no more, and what it has can still be used and cleared" {
  var hub = team(max_outbox_size: 64 * mib)
  _ = hub.send(game, script)
  _ = hub.send(ann, `{"id":1,"type":"set","at":{"file":"inn.ink","line":1},"text":"Hello."}`)
  _ = hub.take_output(game)

  hub.run_short(missing: 1000)
  expect hub.send(bo, request("set", 5)).contains(`"reason":"too_many"`)
  expect hub.send(game, script).lines() == [
    `{"type":"error","reason":"too_many"}`,
    `{"type":"set","at":{"file":"inn.ink","line":1}}`,
    `{"type":"clear","at":{"file":"inn.ink","line":2}}`,
  ]
  expect hub.send(bo, `{"id":1,"type":"ask","body":0}`) == ""
  expect hub.send(ann, request("clear", 1)) == ok
}

test "a full relay refuses a loading game's source too, and that file then has none" {
  var hub = team(max_outbox_size: 64 * mib)
  _ = hub.send(ann, `{"id":1,"type":"set","at":{"file":"inn.ink","line":1},"text":"Hello."}`)
  new_game = hub.add(:game(GameHello { name: "Lantern", replace: true, sources: true }))
  expect hub.send(new_game, script) == ""

  hub.run_short(missing: 1000)
  expect hub.send(new_game, script).lines() == [`{"type":"error","reason":"too_many"}`]
  expect hub.send(new_game, `{"type":"ready"}`).lines()
    == [`{"type":"set","at":{"file":"inn.ink","line":1}}`, `{"type":"resume"}`]
}

test "lines that a tool hasn't read don't make the relay full" {
  var hub = team(max_outbox_size: 64 * mib)
  hub.fall_behind(bo, 10 * mib)
  hub.run_short(missing: 9 * mib)
  expect hub.send(game, script) == "" and hub.send(ann, request("set", 1)) == ok
}

test "a held game that doesn't read stays, and adds little to a full relay" {
  var hub = team(max_outbox_size: 64 * mib)
  _ = hub.send(bo, `{"id":1,"type":"pause"}`)
  _ = hub.send(game, `{"type":"stopped","cause":"pause"}`)
  hub.fall_behind(game, mib)
  hub.run_short(missing: mib)
  for _ in 0..100 { hub.send_without_reading(game, "autosave done") }
  expect hub.send(ann, `{"id":1,"type":"ask","body":0}`).contains("game_busy")
  expect not hub.has_left(game) and hub.outboxes.at(game).size == mib
}

test "a condition is told why there are no variables, though the game misses its error" {
  var hub = team(max_outbox_size: 1000)
  _ = hub.send(ann, `{"id":1,"type":"set","at":{"file":"inn.ink","line":1},"when":"gold > 1"}`)
  hub.fall_behind(game, 500)
  head = `{"type":"stopped","cause":"breakpoint","at":{"file":"inn.ink","line":1},"variables":`
  hub.run((state, tx) => state.receive_too_long(edit tx, game, head))
  expect not hub.take_output(game).contains("error")
  expect hub.take_output(ann).contains(`"the variables couldn't be carried: the line was too long"`)
}
