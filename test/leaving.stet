// Fills the built relay until it has no memory to spare, and then ends connections. Their clients
// have to leave.
import ./harness { Client, hold, join_game, join_tool, source, timed }

const tool_count = 15
const condition: Text = "gold < 1" + " or a<1".repeat(119)

// The tools hold the game, which has been told to stop at `places`.
type Team { game: Client, tools: List<Client> = [], places: Set<Text> = Set() }

fn gather() -> Team {
  var team = Team { game: join_game() }
  for _ in 0..tool_count { team.tools.push(join_tool()) }
  hold(edit team.tools[0], edit team.game)
  for edit tool in team.tools {
    tool.send(`{"id":1,"type":"pause"}`)
    _ = tool.skip_to("ok")
  }

  team
}

// Each tool sets 1,000 breakpoints in a file of its own, until one is refused or disconnected.
fn Team.set_breakpoints(edit self) {
  for number, edit tool in @tools {
    for line in 1..=1000 {
      at = "\"at\":\{\"file\":\"{number}.ink\",\"line\":{line}}"
      text = "line {line}".pad_end(1000)
      tool.send("\{\"id\":1,\"type\":\"set\",{at},\"text\":\"{text}\",\"when\":\"{condition}\"}")
      if not is_accepted(edit tool) { return }
      @places.add(@game.receive(`{"type":"set"`).cut(',').1 else panic("it has a place"))
    }
  }
}

fn is_accepted(edit tool: Client) -> Bool {
  loop {
    line = tool.receive("") catch _ { return false }
    if line.starts_with(`{"type":"ok"`) { return true }
    if line.starts_with(`{"type":"error"`) { return false }
  }
}

// The game has to get a `clear` for every place, and then `resume`.
fn Team.end_tools(edit self) {
  @tools.clear()
  while not @places.is_empty() {
    place = @game.receive(`{"type":"clear"`).cut(',').1 else panic("it has a place")
    if not @places.swap_remove(place) { panic("the game didn't have {place}") }
  }

  @game.skip(1, "resume")
  _ = join_tool()
}

// The tools have to hear of it, and the next game has to get in.
fn Team.end_game(take self) {
  _ = take @game
  for edit tool in @tools { _ = tool.skip_to("game_left") }
  _ = join_game()
}

// Returns once the relay has acted on all that the game has sent.
fn Team.wait_for_game(edit self) {
  @game.send(`{"type":"stopped","cause":"pause"}`)
  for edit tool in @tools { _ = tool.skip_to("stopped") }
}

// With these sources, every breakpoint lands a line further on, until the game leaves.
fn Team.move_lines(edit self) {
  lines = List.filled_by(1001, index => "line {index}")
  for number in 0..tool_count { @game.send(source("{number}.ink", lines)) }
  @wait_for_game()
}

fn restart_with_moved_breakpoints() {
  relay = harness.start_relay(memory: "128M")
  var team = gather()
  team.move_lines()
  team.set_breakpoints()
  if team.places.size != tool_count * 1000 { panic("there was room for {team.places.size}") }
  team.end_game()
  harness.stop_relay(relay)
}

fn leave_with_little_memory() {
  relay = harness.try_to_start(memory: "32M") else return
  var team = gather()
  team.set_breakpoints()
  team.end_tools()
  harness.stop_relay(relay)
}

fn main() {
  timed("32 MB", leave_with_little_memory)
  timed("15,000 breakpoints that move back", restart_with_moved_breakpoints)
}
