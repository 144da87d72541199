// Fills the built relay until it has no memory to spare, and then ends connections. Their clients
// have to leave.
import exec
import random
import ./harness {
  Client, about, follow_order, hold, join_game, join_tool, join_tools, member, numbered_source,
  numbered_text, place, request, source, timed,
}

const tool_count = 15
const condition: Text = "gold < 1" + " or a<1".repeat(119)

// The tools hold the game, which has been told to stop at `places`.
type Team { name_size: Int, game: Client, tools: List<Client>, places: Set<Text> = Set() }

fn gather(name_size: Int = 8) -> Team {
  var team = Team { name_size, game: join_game(), tools: join_tools(tool_count) }
  hold(edit team.tools[0], edit team.game)
  for edit tool in team.tools {
    tool.send(`{"id":1,"type":"pause"}`)
    _ = tool.skip_to("ok")
  }

  team
}

fn Team.file(self, number: Int) -> Text { "{number}".pad_end(@name_size, fill: 'f') }

// Each tool sets 1,000 breakpoints in a file of its own, until one is refused.
fn Team.set_breakpoints(edit self) {
  for number in 0..tool_count {
    file = @file(number)
    for line in 1..=1000 {
      options = numbered_text(line) + member("when", condition)
      @tools[number].send(request("set", place(file, line), options))
      if not is_accepted(edit @tools[number]) { return }
      _ = @read_order()
    }
  }
}

fn is_accepted(edit tool: Client) -> Bool {
  loop {
    line = tool.receive("")
    if line.starts_with(`{"type":"ok"`) { return true }
    if line.starts_with(`{"type":"error"`) { return false }
  }
}

// Has the game read one order. Returns false if that's `resume`.
fn Team.read_order(edit self) -> Bool {
  order = @game.receive("")
  _ = follow_order(edit @places, order)
  order != harness.resume
}

// The game has to get a `clear` for every place, and then `resume`.
fn Team.end_tools(edit self) {
  @tools.clear()
  while @read_order() {}
  if not @places.is_empty() { panic("the game still has {@places.size} places") }
  _ = join_tool()
}

// The tools have to hear of it, and the next game has to get in.
fn Team.end_game(take self) {
  _ = take @game
  for edit tool in @tools { _ = tool.skip_to("game_left") }
  _ = join_game()
}

// Returns once the relay has acted on all that the game has sent.
fn Team.wait_for_game(edit self) {
  @game.send(`{"type":"stopped","cause":"pause"}`)
  for edit tool in @tools { _ = tool.skip_to("stopped") }
}

// With these sources, every breakpoint lands a line further on, until the game leaves.
fn Team.move_lines(edit self) {
  for number in 0..tool_count { @game.send(numbered_source(@file(number), 1001, shift: 1)) }
  @wait_for_game()
}

fn restart_with_moved_breakpoints() {
  relay = harness.start_relay(memory: "128M")
  var team = gather()
  team.move_lines()
  team.set_breakpoints()
  if team.places.size != tool_count * 1000 { panic("there was room for {team.places.size}") }
  team.end_game()
  harness.stop_relay(relay)
}

// Each of these takes 4 MB to keep.
fn Team.send_sources(edit self, first: Int, count: Int) {
  for number in first..first + count {
    @game.send(source("{number}.lua", List.filled(349_000, "")))
  }

  @wait_for_game()
}

fn Team.send_reasons(edit self) {
  places = @places.keys()
  for some_places in places.chunks(1000) {
    for at in some_places {
      @game.send(about("unfit", at, member("reason", "x".repeat(1000))))
    }

    @wait_for_game()
  }
}

type Load = breakpoints | moves | sources

// What can be refused comes first, in any order, and then what can't.
fn leave_when_full(name_size: Int, is_game_first: Bool, edit rng: random.Rng) {
  var loads = copy Load.all
  rng.shuffle(edit loads)
  relay = harness.start_relay(memory: "128M")
  var team = gather(name_size)
  for load in loads {
    match load {
      :breakpoints => team.set_breakpoints()
      :moves => team.move_lines()
      :sources => team.send_sources(first: 0, count: rng.below(4))
    }
  }

  team.send_sources(first: 4, count: 12)
  team.send_reasons()
  team.game.write("?\n".repeat(100_000))
  team.wait_for_game()
  Log.line("{loads}, with {team.places.size} places in names of {name_size} bytes")
  if is_game_first { team.end_game() } else { team.end_tools() }
  harness.stop_relay(relay)
}

fn refuse_to_start(memory: Setting) {
  if exec.wait_for_end(harness.launch(memory)) is not :exited(2) { panic("it didn't exit with 2") }
}

fn leave_with_least_memory() {
  relay = harness.start_relay(memory: "128M")
  var team = gather()
  team.set_breakpoints()
  team.end_tools()
  harness.stop_relay(relay)
}

fn main() {
  refuse_to_start(memory: "32M")
  refuse_to_start(memory: "127M")
  timed("15,000 breakpoints", leave_with_least_memory)
  timed("15,000 breakpoints that move back", restart_with_moved_breakpoints)

  var rng = random.new(1)
  for name_size in [8, 512] {
    for is_game_first in [false, true] { leave_when_full(name_size, is_game_first, edit rng) }
  }
}
