// Starts the real main on a simulated network and clock, and plays the game and the tools.
import server/scenarios { close, write_bytes }
import ../main
import ./lines {
  about, game_hello, hold, jumping, let_go, loading, ok, pause, paused, ready, request, resume,
  running, source, take_step, text, tool_hello,
}

pub fn with_relay(scenario: fn()) {
  scenarios.run(main.main, settings: ["--listen", "127.0.0.1:8090"], scenario)
}

// Starts the relay with the game and two tools, ann and bo, connected and nothing left to read.
// With a script, the game has loaded that as inn.ink.
pub fn with_team(script: List<Text>? = none, can_jump: Bool = false, scenario: fn()) {
  with_relay(() => {
    options = if can_jump { jumping } else { "" }
    opening = match script {
      some(lines) => [game_hello(loading + options), source(lines), ready].join("\n")
      none => game_hello(options)
    }

    expect send("game", opening) == [resume]
    for tool in ["ann", "bo"] { _ = join_tool(tool) }
    scenario()
  })
}

// Starts the relay with ann and bo, and no game. They have the same numbers as in with_team.
pub fn with_tools(scenario: fn()) {
  with_team(() => {
    close("game")
    for tool in ["ann", "bo"] { _ = receive(tool) }
    scenario()
  })
}

// Sends text on the named connection, and returns the lines that arrive within a second, followed
// by "closed" if the relay has closed it.
pub fn exchange(connection: Str, text: [u8]) -> List<Text> {
  reply = write_bytes(connection, text, 1s)
  var lines: List<Text> = reply.bytes().utf8_lossy().lines().map(line => copy line)
  if reply.is_closed() { lines.push("closed") }
  lines
}

pub fn send(connection: Str, line: [u8]) -> List<Text> {
  exchange(connection, concat([line, "\n"]))
}

pub fn receive(connection: Str) -> List<Text> { exchange(connection, "") }

pub fn join_tool(name: Str) -> List<Text> { send(name, tool_hello(name)) }

pub fn join_game(more: Str = "") -> List<Text> { send("game", game_hello(more)) }

// Sets a breakpoint, and reads what that sends to the game.
pub fn set(tool: Str, line: Int, more: Str = "") {
  expect send(tool, request("set", line, more)) == [ok]
  _ = receive("game")
}

pub fn install(lines: [Int]) {
  for line in lines { expect send("game", about("installed", line)) == [] }
}

pub fn ask(tool: Str, id: Int) {
  expect send(tool, "\{\"id\":{id},\"type\":\"ask\",\"body\":0}") == []
  expect receive("game").size == 1
}

// Has these tools hold the game at a stop, and leaves Ann and Bo nothing to read.
pub fn stop_for(tools: [Str], at: Int? = none) {
  for tool in tools { _ = send(tool, hold) }
  stop: Text = if at is some(line) { about("stopped", line, `,"cause":"pause"`) } else { paused }
  expect send("game", stop) == [pause]
  for tool in ["ann", "bo"] { _ = receive(tool) }
}

// What the game may be doing when it sends a line. Any hold or step is Bo's.
pub type Situation = running | pausing | held | stepping | resumed

// Leaves nothing to read.
pub fn bring_about(situation: Situation) {
  if situation is :held | :stepping | :resumed { stop_for(["bo"]) }
  match situation {
    :running | :held => {}
    :pausing => _ = send("bo", hold)
    :stepping => _ = send("bo", take_step)
    :resumed => _ = send("bo", let_go)
  }

  for client in ["game", "ann"] { _ = receive(client) }
}
