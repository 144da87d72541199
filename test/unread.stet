// Runs the built relay with little memory, and tools that don't read. They mustn't get anyone else
// disconnected.
import ./harness { Client, hold, join_game, join_tool, timed }

// Ann holds the game, and both of them read all that they're sent. The idle tools read nothing.
type Team { game: Client, ann: Client, idle: List<Client> = [] }

fn with_team<E>(memory: Setting, idle_count: Int, run: fn(take Team) fails E) {
  relay = harness.start_relay(memory)
  var team = Team { game: join_game(), ann: join_tool() }
  hold(edit team.ann, edit team.game)
  for _ in 0..idle_count { team.idle.push(join_tool()) }
  run(team)
  harness.stop_relay(relay)
}

// Ann steps, and has to get every stop, with a string of `size` bytes.
fn Team.step(edit self, count: Int, size: Int) {
  ending = `"variables":{"s":"` + "x".repeat(size) + `"}}`
  for _ in 0..count {
    @ann.send(`{"id":1,"type":"step"}`)
    @game.skip(1, "step")
    @game.send(`{"type":"stopped","cause":"step",` + ending)
    if not @ann.skip_to("stopped").ends_with(ending) { panic("the stop has changed") }
  }
}

fn step_and_leave(take team: Team) {
  at = `"at":{"file":"inn.ink","line":2}}`
  team.ann.send(`{"id":1,"type":"set",` + at)
  team.game.send(team.game.receive(`{"type":"set",` + at).replace("set", "installed"))
  team.step(count: 6000, size: 20_000)
  _ = take team.ann
  _ = team.game.receive(`{"type":"clear",` + at)
  team.game.skip(1, "resume")
}

fn step_and_restart(take team: Team) {
  team.step(count: 6000, size: 20_000)
  _ = take team.game
  _ = team.ann.skip_to("game_left")
  _ = join_game()
}

fn step_through_large_stops(take team: Team) { team.step(count: 200, size: 1_000_000) }

fn main() {
  timed("eight idle tools", () => with_team("400M", 8, step_and_leave))
  timed("six idle tools", () => with_team("200M", 6, step_and_restart))
  timed("four idle tools", () => with_team("256M", 4, step_through_large_stops))
}
