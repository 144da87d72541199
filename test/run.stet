// Runs the built relay on real sockets, at the largest sizes that PROTOCOL.md allows, and logs how
// long each part takes.
import json
import ./harness {
  Client, about, connect, follow_order, game_hello, join_tool, join_tools, max_line_size, member,
  numbered_source, numbered_text, place, request, resume, source, timed,
}

const tool_count = 16
const breakpoints_per_tool = 1000
const questions_per_tool = 32
const silent_stops = 5000
const stray_lines = 100_000
const source_size = 40_000
const loading_hello = `{"type":"game","name":"Lantern","sources":true,"replace":true,"jumps":true}`
const breakpoint_count = tool_count * breakpoints_per_tool

const long_file: Text = "f".repeat(512)

// Makes a line of the largest size, by putting a long string between `start` and `end`.
fn longest(start: Str, end: Str) -> Text {
  "{start}\"{"x".repeat(max_line_size - start.size - end.size - 2)}\"{end}"
}

// Every tool has a breakpoint at line 1, and its others are at places of their own.
fn set_breakpoints(edit tools: List<Client>) {
  for index, edit tool in tools {
    more = [" or a", " and a", " or 1<0", " or not true"][index % 4]
    when = ("gold > 5" + more.repeat(992 / more.size)).pad_end(1000)
    for number in 0..breakpoints_per_tool {
      line = if number == 0 { 1 } else { 1 + index * breakpoints_per_tool + number }
      tool.send(request("set", place(long_file, line), member("when", when)))
    }

    tool.skip(breakpoints_per_tool, "ok")
  }
}

fn start_game(edit tools: List<Client>) -> Client {
  var game = connect(game_hello)
  for _ in 0..1 + tool_count * (breakpoints_per_tool - 1) {
    game.send(game.receive(`{"type":"set"`).replace(`"set"`, `"unfit","reason":"gone"`))
  }

  _ = game.receive(resume)
  for edit tool in tools {
    tool.skip(1, "game_joined")
    tool.skip(breakpoints_per_tool, "unfit")
    tool.send(`{"id":2,"type":"list"}`)
    listing = tool.receive(`{"type":"breakpoints"`)
    if listing.count(`"state":"unfit"`) != breakpoints_per_tool { panic("a breakpoint is missing") }
  }

  game
}

// The game writes large answers without reading, while large questions wait for it.
fn cross_questions(edit game: Client, edit tools: List<Client>) {
  for _ in 0..questions_per_tool { tools[0].send(`{"id":3,"type":"ask","body":0}`) }
  game.skip(questions_per_tool, "ask")
  for _ in 0..7 { tools[1].send(longest(`{"id":4,"type":"ask","body":`, "}")) }
  for id in 1..=questions_per_tool {
    game.send(longest("\{\"type\":\"answer\",\"id\":{id},\"body\":", "}"))
  }

  tools[0].skip(questions_per_tool, "answer")
  game.skip(7, "ask")
}

fn stop_at_line_1() -> Text {
  `{"type":"stopped","cause":"breakpoint",` + place(long_file, 1) + `,"variables":`
}

fn pass_silent_stops(edit game: Client) {
  for _ in 0..silent_stops {
    game.send(stop_at_line_1() + `{"gold":0,"a":false}}`)
    _ = game.receive(resume)
  }
}

fn hold_and_leave(edit game: Client, edit tools: List<Client>) {
  game.send(longest(stop_at_line_1() + `{"gold":9,"scene":`, "}}"))
  for edit tool in tools {
    tool.skip(1, "holders")
    tool.skip(1, "stopped")
  }

  tools.clear()
  game.skip(1 + tool_count * (breakpoints_per_tool - 1), "clear")
  _ = game.receive(resume)
}

// Every tool's condition reads one variable as often as it can, and the game sends this for it.
fn read_long_value(edit game: Client, value: Str) {
  when = "a<a or ".repeat(142) + "true"
  var tools = join_tools(tool_count)
  for edit tool in tools {
    tool.send(request("set", place(long_file, 1), member("when", when)))
    for kind in ["game_joined", "ok"] { tool.skip(1, kind) }
  }

  game.skip(1, "set")
  game.send(stop_at_line_1() + `{"a":` + value + "}}")
  for edit tool in tools {
    tool.skip(1, "holders")
    tool.skip(1, "stopped")
  }

  tools.clear()
  game.skip(1, "clear")
  _ = game.receive(resume)
}

fn read_long_values(edit game: Client) {
  for size in [1000, 1_000_000] {
    digits = "1".repeat(size - 2)
    text = json.quote("\n".repeat(size / 2))
    for value in ["11{digits}", "0.{digits}", "1e{digits}", text, "[{text}]"] {
      read_long_value(edit game, value)
    }
  }
}

// The game is held throughout, and sends the largest bad lines of each kind, and then a great many.
fn send_bad_lines(edit game: Client) {
  var tool = join_tool()
  tool.send(`{"id":1,"type":"pause"}`)
  tool.send(request("set", place(long_file, 1), member("when", "gold > 5")))
  for kind in ["game_joined", "ok", "holders", "ok"] { tool.skip(1, kind) }
  for kind in ["pause", "set"] { game.skip(1, kind) }

  values = [
    "x".repeat(100 * max_line_size),
    "[".repeat(1_000_000),
    `{"a":0,"a":[` + "0,".repeat(500_000) + "NaN]}",
    "0,\"{"x".repeat(1_000_000)}\":0",
  ]
  for value in values {
    game.send(stop_at_line_1() + value + "}")
    if not tool.receive(`{"type":"stopped"`).contains("couldn't be carried") {
      panic("the tool wasn't told why")
    }

    game.send(",".repeat(4000) + value)
    game.skip(2, "error")
  }

  game.send("autosave done\n".repeat(stray_lines - 1) + "autosave done")
  game.skip(stray_lines, "error")
  tool.send(`{"id":2,"type":"resume"}`)
  tool.skip(1, "ok")
  _ = game.receive(resume)
  _ = take tool
  game.skip(1, "clear")
}

// Joins tools whose breakpoints cover the lines from 1, each with the options for its line.
fn cover_lines(options: fn(Int) -> Text) -> List<Client> {
  var tools = join_tools(tool_count)
  for index, edit tool in tools {
    for number in 1..=breakpoints_per_tool {
      line = index * breakpoints_per_tool + number
      tool.send(request("set", place(long_file, line), options(line)))
    }

    tool.skip(breakpoints_per_tool, "ok")
  }

  tools
}

fn load_numbered_source(edit game: Client) {
  start = Clock.monotonic()
  game.send(numbered_source(long_file, source_size, shift: 1))
  game.send(`{"type":"ready"}`)
  for line in 2..=breakpoint_count + 1 { _ = game.receive(about("set", place(long_file, line))) }
  _ = game.receive(resume)
  if Clock.monotonic() - start > 10s { panic("loading took over 10 seconds") }
}

// Each reload moves every breakpoint, and their orders would come to 180 MB. The game reads nothing
// until the tool has the answer that it sends after them.
fn reload_without_reading(edit game: Client, edit tool: Client) {
  tool.send(`{"id":1,"type":"pause"}`)
  tool.send(`{"id":2,"type":"ask","body":0}`)
  game.skip(1, "pause")
  question = game.receive(`{"type":"ask"`)
  game.send(`{"type":"stopped","cause":"pause"}`)
  for count in 1..=10 {
    game.send(numbered_source(long_file, source_size, shift: 1 + count % 2 * 20_000))
  }

  game.send(question.replace("ask", "answer"))
  for kind in ["game_joined", "ok", "holders", "stopped", "answer"] { tool.skip(1, kind) }

  tool.send(`{"id":3,"type":"resume"}`)
  var installed = Set.of(List.filled_by(breakpoint_count, index => place(long_file, index + 2)))
  expected = copy installed
  loop {
    order = game.receive("")
    if order == resume { break }
    if not follow_order(edit installed, order) { panic("the game got {order}") }
  }

  if installed != expected { panic("the game has the wrong places") }
}

// Replaces the game with one that's loading.
fn start_loading(edit game: Client) {
  var replaced = replace(edit game, connect(loading_hello))
  _ = replaced.receive(`{"type":"goodbye","reason":"replaced"}`)
}

fn follow_texts(edit game: Client) {
  start_loading(edit game)
  var tools = cover_lines(numbered_text)
  timed("loading 40,000 lines", () => load_numbered_source(edit game))
  timed("reloading without reading", () => reload_without_reading(edit game, edit tools[0]))
  tools.clear()
  game.skip(breakpoint_count, "clear")
}

// Every breakpoint lands on line 1, and has a condition of its own.
fn crowd_one_line(edit game: Client) {
  start_loading(edit game)
  var tools = cover_lines(line => member("text", "-> END") + member("when", "gold > {line}"))
  game.send(source(long_file, ["-> END"]))
  game.send(`{"type":"ready"}`)
  game.skip(1, "set")
  _ = game.receive(resume)
  game.send(stop_at_line_1() + `{"gold":0,"seen":[` + "0,".repeat(500_000) + "0]}}")
  _ = game.receive(resume)
  tools.clear()
  game.skip(1, "clear")
}

// Every tool jumps, to lines that all have a breakpoint, and then holds the largest stop.
fn jump_together(edit game: Client) {
  start_loading(edit game)
  var tools = cover_lines(_ => `,"skip":0`)
  game.send(`{"type":"ready"}`)
  game.skip(breakpoint_count, "set")
  _ = game.receive(resume)

  // The tool with the breakpoint at line 1 holds the game, and is the last to jump.
  game.send(stop_at_line_1() + `{}}`)
  for index in reverse 0..tool_count {
    edit tool = tools[index]
    for kind in ["game_joined", "holders", "stopped"] { tool.skip(1, kind) }
    tool.send(request("jump", place(long_file, index + 2)).pad_end(max_line_size))
    tool.skip(1, "ok")
  }

  _ = game.receive(about("jump", place(long_file, 2)))
  game.send(
    longest(`{"type":"stopped","cause":"jump",` + place(long_file, 2) + `,"variables":`, "}")
  )
  for edit tool in tools {
    for kind in ["holders", "running"] { tool.skip(1, kind) }
    if tool.receive(`{"type":"holders"`).count("ann") != tool_count { panic("a holder is missing") }
    if tool.receive(`{"type":"stopped"`).contains(`"hit"`) { panic("the jump was a hit") }
  }

  tools.clear()
  game.skip(breakpoint_count, "clear")
  _ = game.receive(resume)
}

// The shortest lines cost the most to keep.
fn send_largest_sources(edit game: Client, lines: List<Text>) {
  start_loading(edit game)
  for number in 0..=16 { game.send(source("{number}", lines).pad_end(max_line_size)) }
  game.send(`{"type":"ready"}`)
  _ = game.receive(`{"type":"error","reason":"too_many"}`)
  _ = game.receive(resume)
}

// The relay is still reading the old run's last lines when the new one's hello arrives.
fn restart_at_once(take old_game: Client) -> Client {
  late_answer = `{"type":"answer","id":0,"body":0}`
  old_game.send("{late_answer}\n".repeat(5000) + late_answer)
  _ = take old_game
  var game = connect(game_hello)
  _ = game.receive(resume)
  game
}

fn main() {
  // The breakpoints come to 25 MB of text, and what's kept has to be in proportion.
  relay = harness.start_relay(memory: "400M")

  var tools = join_tools(tool_count)
  timed("setting every breakpoint", () => set_breakpoints(edit tools))
  var game = start_game(edit tools)
  timed("the largest questions and answers", () => cross_questions(edit game, edit tools))
  timed("{silent_stops} silent stops", () => pass_silent_stops(edit game))
  timed("the largest stop, and leaving", () => hold_and_leave(edit game, edit tools))
  timed("the longest values", () => read_long_values(edit game))
  timed("the largest bad lines", () => send_bad_lines(edit game))
  follow_texts(edit game)
  timed("every breakpoint on one line", () => crowd_one_line(edit game))
  timed("every tool jumping", () => jump_together(edit game))
  blank_lines: List<Text> = List.filled(349_000, "")
  timed("16 MiB of blank lines", () => send_largest_sources(edit game, blank_lines))
  short_lines = List.filled_by(174_000, index => (index * 7919 % 46_656).to_radix(36, 3))
  timed("16 MiB of short lines", () => send_largest_sources(edit game, short_lines))
  game = restart_at_once(game)

  harness.stop_relay(relay)
  _ = game.receive(`{"type":"goodbye","reason":"shutting_down"}`)
}
