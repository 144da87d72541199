// Starts the real main on a simulated network and clock, and plays the game and the tools.
import server/scenarios { close, write_bytes }
import ../main
import ./lines {
  about, hold, jumping_hello, let_go, loading_hello, ok, pause, ready, request, resume, running,
  source, text,
}

pub fn with_relay(scenario: fn()) {
  scenarios.run(main.main, settings: ["--listen", "127.0.0.1:8090"], scenario)
}

// Starts the relay with the game and two tools, ann and bo, connected and nothing left to read.
pub fn with_team(scenario: fn()) {
  with_relay(() => {
    _ = join_game()
    _ = join_tool("ann")
    _ = join_tool("bo")
    scenario()
  })
}

// Like with_team, with a game that has loaded this script.
pub fn with_script(lines: List<Text>, scenario: fn()) {
  with_relay(() => {
    expect send("game", [loading_hello, source(lines), ready].join("\n")) == [resume]
    for tool in ["ann", "bo"] { _ = join_tool(tool) }
    scenario()
  })
}

// Like with_team, with a game that can jump.
pub fn with_jumping_game(scenario: fn()) {
  with_relay(() => {
    expect send("game", jumping_hello) == [resume]
    for tool in ["ann", "bo"] { _ = join_tool(tool) }
    scenario()
  })
}

// Starts the relay with ann and bo, and no game. They have the same numbers as in with_team.
pub fn with_tools(scenario: fn()) {
  with_team(() => {
    close("game")
    for tool in ["ann", "bo"] { _ = receive(tool) }
    scenario()
  })
}

// Sends text on the named connection, and returns the lines that arrive within a second, followed
// by "closed" if the relay has closed it.
pub fn exchange(connection: Str, text: [u8]) -> List<Text> {
  reply = write_bytes(connection, text, 1s)
  var lines: List<Text> = reply.bytes().utf8_lossy().lines().map(line => copy line)
  if reply.is_closed() { lines.push("closed") }
  lines
}

pub fn send(connection: Str, line: [u8]) -> List<Text> {
  exchange(connection, concat([line, "\n"]))
}

pub fn receive(connection: Str) -> List<Text> { exchange(connection, "") }

pub fn join_tool(name: Str) -> List<Text> { send(name, "\{\"type\":\"tool\",\"name\":\"{name}\"}") }

pub fn join_game() -> List<Text> { send("game", `{"type":"game","name":"Lantern"}`) }

// Sets a breakpoint, and reads what that sends to the game.
pub fn set(tool: Str, line: Int, more: Str = "") {
  expect send(tool, request("set", line, more)) == [ok]
  _ = receive("game")
}

pub fn install(lines: [Int]) {
  for line in lines { expect send("game", about("installed", line)) == [] }
}

pub fn ask(tool: Str, id: Int) {
  expect send(tool, "\{\"id\":{id},\"type\":\"ask\",\"body\":0}") == []
  expect receive("game").size == 1
}

// Has Bo hold the game at a stop, and leaves nothing to read.
pub fn stop_for_bo() {
  _ = send("bo", hold)
  expect send("game", `{"type":"stopped","cause":"pause"}`) == [pause]
  for tool in ["ann", "bo"] { _ = receive(tool) }
}

// Has these tools hold the game at line 5, and leaves Ann and Bo nothing to read.
pub fn hold_at_line_5(tools: [Str]) {
  for tool in tools { _ = send(tool, hold) }
  expect send("game", about("stopped", 5, `,"cause":"pause"`)) == [pause]
  for tool in ["ann", "bo"] { _ = receive(tool) }
}

// What the game may be doing when it sends a line. Any hold or step is Bo's.
pub type Situation = running | pausing | held | stepping | resumed

// Leaves nothing to read.
pub fn bring_about(situation: Situation) {
  if situation is :held | :stepping | :resumed { stop_for_bo() }
  match situation {
    :running | :held => {}
    :pausing => _ = send("bo", hold)
    :stepping => _ = send("bo", `{"id":1,"type":"step"}`)
    :resumed => _ = send("bo", let_go)
  }

  for client in ["game", "ann"] { _ = receive(client) }
}
