// These tests run the real main on a simulated network and clock, and check the exact lines that
// cross the wire.
import server/scenarios { checkpoint, close, send_sigterm, wait, write_bytes }
import ./relay

with scenarios

fn with_relay(scenario: fn()) {
  scenarios.run(main, settings: ["--listen", "127.0.0.1:8090"], scenario)
}

// Sends text on the named connection, and returns the lines that arrive within a second, followed
// by "closed" if the relay has closed it.
fn exchange(connection: Str, text: Str) -> List<Text> {
  reply = write_bytes(connection, text, 1s)
  var lines: List<Text> = reply.bytes().utf8_lossy().lines().map(line => copy line)
  if reply.is_closed() { lines.push("closed") }
  lines
}

fn send(connection: Str, line: Str) -> List<Text> { exchange(connection, "{line}\n") }

fn receive(connection: Str) -> List<Text> { exchange(connection, "") }

fn join_tool(name: Str) -> List<Text> { send(name, "\{\"type\":\"tool\",\"name\":\"{name}\"}") }

test "each tool is welcomed with a number of its own, and may then stay silent" {
  with_relay(() => {
    expect join_tool("ann") == [`{"type":"welcome","tool":1,"name":"ann"}`]
    expect join_tool("bo") == [`{"type":"welcome","tool":2,"name":"bo"}`]
    wait(3h)
    expect receive("ann") == []
  })
}

test "a connection that doesn't begin with a hello is closed" {
  with_relay(() => {
    [goodbye, "closed"] = send("stranger", each("hello", `{"type":"tool","name":""}`, `{}`))
      else panic("it wasn't closed")
    expect goodbye.starts_with(`{"type":"goodbye","reason":"bad_message","detail":`)
  })
}

test "one tool too many is turned away, until another leaves" {
  with_relay(() => {
    for number in 0..relay.max_tools { _ = join_tool("tool{number}") }
    expect join_tool("late") == [`{"type":"goodbye","reason":"full"}`, "closed"]
    close("tool0")
    expect join_tool("later") == [`{"type":"welcome","tool":17,"name":"later"}`]
  })
}

test "a shutdown says goodbye, and doesn't wait for a silent tool" {
  with_relay(() => {
    _ = join_tool("ann")
    since = checkpoint()
    send_sigterm()
    expect since.exit_codes() == [0]
    expect checkpoint().at - since.at < 1000
    expect receive("ann") == [`{"type":"goodbye","reason":"shutting_down"}`, "closed"]
  })
}
