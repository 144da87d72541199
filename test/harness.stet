// What the scripts share. They get the built relay's path in PROGRAM, and a free port in PORT.
import exec
import json
import net
import settings
import server/listener

pub const max_line_size = 1 << 20
const tool_hello = `{"type":"tool","name":"ann"}`
pub const game_hello = `{"type":"game","name":"Lantern"}`
pub const resume = `{"type":"resume"}`

fn relay_port() -> net.Port { settings.port("PORT") else panic("PORT isn't set") }

pub fn launch(memory: Setting) -> exec.Child {
  program = Env.get("PROGRAM") else panic("PROGRAM isn't set")
  command = exec.any_program(program, ["--listen", "127.0.0.1:{relay_port()}"])
  limit = exec.EnvVar { name: "STET_MEMORY", value: memory }
  start = exec.Start { output: :pipe, error: :inherit, settings: [limit] }
  :started(relay) = exec.start(command, start) else panic("the relay didn't start")
  relay
}

pub fn start_relay(memory: Setting) -> exec.Child {
  relay = launch(memory)
  if Exec.stream(relay, :output)?.next() is none { panic("the relay didn't start") }
  relay
}

pub fn stop_relay(relay: exec.Child) {
  if exec.stop(relay, :term, 10s) is not :exited(0) { panic("the relay didn't stop cleanly") }
}

pub fn timed<E>(part: Str, run: fn() fails E) {
  start = Clock.monotonic()
  run()
  Log.line("{part}: {Clock.monotonic() - start}")
}

pub type Client { socket: net.Conn, connection: listener.Connection }

pub fn connect(hello: Str) -> Client {
  socket = net.connect("127.0.0.1", relay_port())
  connection = listener.wrap_outgoing(socket.id(), 60s)
  var client = Client { socket, connection }
  client.send(hello)
  client
}

pub fn Client.send(edit self, line: Str) { @write("{line}\n") }

pub fn Client.write(edit self, text: Str) {
  @connection.send(text)
  @connection.flush()
}

pub fn Client.stop_sending(self) { Net.shutdown(@socket) }

// Reads a line, which has to begin with `start`.
pub fn Client.receive(edit self, start: Str) -> Text {
  line = @connection.read_line(16 * max_line_size).utf8_lossy()
  if not line.starts_with(start) { panic("wanted {start}, but got {line.first_bytes(200)}") }
  line
}

pub fn Client.skip(edit self, count: Int, kind: Str) {
  for _ in 0..count { _ = @receive("\{\"type\":\"{kind}\"") }
}

// Reads up to the next line of this kind, and returns it.
pub fn Client.skip_to(edit self, kind: Str) -> Text {
  loop {
    line = @receive("")
    if line.starts_with("\{\"type\":\"{kind}\"") { return line }
  }
}

pub fn join_tool() -> Client {
  var tool = connect(tool_hello)
  tool.skip(1, "welcome")
  tool
}

pub fn join_tools(count: Size) -> List<Client> { List.filled_by(count, _ => join_tool()) }

// The game has to be let in, though it doesn't ask to replace another.
pub fn join_game() -> Client {
  var game = connect(game_hello)
  _ = game.skip_to("resume")
  game
}

pub fn hold(edit tool: Client, edit game: Client) {
  tool.send(`{"id":1,"type":"pause"}`)
  game.skip(1, "pause")
  game.send(`{"type":"stopped","cause":"pause"}`)
  _ = tool.skip_to("stopped")
}

// If the order is a `set` or a `clear`, applies it to the game's places and returns true. Each of
// those has to change them.
pub fn follow_order(edit places: Set<Text>, order: Str) -> Bool {
  (start, rest) = order.cut(',')
  at = rest?.strip_suffix("}") else return false
  is_change = match start {
    `{"type":"set"` => places.add(at)
    `{"type":"clear"` => places.swap_remove(at)
    else => return false
  }

  if not is_change { panic("the game didn't need {order}") }
  true
}

// The `at` member of a message.
pub fn place(file: Str, line: Int) -> Text { "\"at\":\{\"file\":\"{file}\",\"line\":{line}}" }

// A message about a place. `more` is JSON for any further members.
pub fn about(kind: Str, at: Str, more: Str = "") -> Text { "\{\"type\":\"{kind}\",{at}{more}}" }

pub fn request(kind: Str, at: Str, more: Str = "") -> Text { about(kind, at, `,"id":1` + more) }

// A further member whose value is a string.
pub fn member(name: Str, value: Str) -> Text { ",\"{name}\":{json.quote(value)}" }

pub fn source(file: Str, lines: List<Text>) -> Text {
  "\{\"type\":\"source\",\"file\":\"{file}\",\"lines\":{json.encode(lines)}}"
}

// Line N has the text `line N - shift`.
pub fn numbered_source(file: Str, line_count: Size, shift: Int) -> Text {
  source(file, List.filled_by(line_count, index => "line {index + 1 - shift}"))
}

// The longest `text` for this line of a numbered source that hasn't been shifted.
pub fn numbered_text(line: Int) -> Text { member("text", "line {line}".pad_end(1000)) }
