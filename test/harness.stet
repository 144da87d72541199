// What the scripts share. They get the built relay's path in PROGRAM, and a free port in PORT.
import exec
import json
import net
import settings
import server/listener

pub const max_line_size = 1 << 20
pub const tool_hello = `{"type":"tool","name":"ann"}`
pub const game_hello = `{"type":"game","name":"Lantern"}`
pub const resume = `{"type":"resume"}`

pub fn relay_port() -> net.Port { settings.port("PORT") else panic("PORT isn't set") }

pub fn launch(memory: Setting) -> exec.Child {
  program = Env.get("PROGRAM") else panic("PROGRAM isn't set")
  command = exec.any_program(program, ["--listen", "127.0.0.1:{relay_port()}"])
  limit = exec.EnvVar { name: "STET_MEMORY", value: memory }
  start = exec.Start { output: :pipe, error: :inherit, settings: [limit] }
  :started(relay) = exec.start(command, start) else panic("the relay didn't start")
  relay
}

pub fn start_relay(memory: Setting) -> exec.Child {
  relay = launch(memory)
  if Exec.stream(relay, :output)?.next() is none { panic("the relay didn't start") }
  relay
}

pub fn stop_relay(relay: exec.Child) {
  if exec.stop(relay, :term, 10s) is not :exited(0) { panic("the relay didn't stop cleanly") }
}

pub type Client { socket: net.Conn, connection: listener.Connection }

pub fn connect(port: net.Port, hello: Str) -> Client {
  socket = net.connect("127.0.0.1", port)
  connection = listener.wrap_outgoing(socket.id(), 60s)
  var client = Client { socket, connection }
  client.send(hello)
  client
}

pub fn Client.send(edit self, line: Str) { @write("{line}\n") }

pub fn Client.write(edit self, text: Str) {
  @connection.send(text)
  @connection.flush()
}

pub fn Client.stop_sending(self) { Net.shutdown(@socket) }

// Reads a line, which has to begin with `start`.
pub fn Client.receive(edit self, start: Str) -> Text {
  line = @connection.read_line(16 * max_line_size).utf8_lossy()
  if not line.starts_with(start) { panic("wanted {start}, but got {line.first_bytes(200)}") }
  line
}

pub fn Client.skip(edit self, count: Int, kind: Str) {
  for _ in 0..count { _ = @receive("\{\"type\":\"{kind}\"") }
}

pub fn source(file: Str, lines: List<Text>) -> Text {
  "\{\"type\":\"source\",\"file\":\"{file}\",\"lines\":{json.encode(lines)}}"
}

pub fn timed<E>(part: Str, run: fn() fails E) {
  start = Clock.monotonic()
  run()
  Log.line("{part}: {Clock.monotonic() - start}")
}

// Reads up to the next line of this kind, and returns it.
pub fn Client.skip_to(edit self, kind: Str) -> Text {
  loop {
    line = @receive("")
    if line.starts_with("\{\"type\":\"{kind}\"") { return line }
  }
}

pub fn join_tool() -> Client {
  var tool = connect(relay_port(), tool_hello)
  tool.skip(1, "welcome")
  tool
}

// The game has to be let in, though it doesn't ask to replace another.
pub fn join_game() -> Client {
  var game = connect(relay_port(), game_hello)
  _ = game.skip_to("resume")
  game
}

pub fn hold(edit tool: Client, edit game: Client) {
  tool.send(`{"id":1,"type":"pause"}`)
  game.skip(1, "pause")
  game.send(`{"type":"stopped","cause":"pause"}`)
  _ = tool.skip_to("stopped")
}
