// Runs the built relay with little memory, and tools that don't read. They mustn't get anyone else
// disconnected.
import random
import ./harness {
  Client, about, hold, join_game, join_tool, join_tools, max_line_size, member, numbered_source,
  numbered_text, place, request, timed,
}

const largest = max_line_size - 100
const list = `{"id":1,"type":"list"}`

// Ann holds the game, and both of them read all that they're sent. The idle tools read nothing.
type Team { game: Client, ann: Client, idle: List<Client> = [] }

fn with_team<E>(memory: Setting, idle_count: Size, run: fn(take Team) fails E) {
  relay = harness.start_relay(memory)
  var team = Team { game: join_game(), ann: join_tool() }
  hold(edit team.ann, edit team.game)
  team.idle = join_tools(idle_count)
  run(team)
  harness.stop_relay(relay)
}

// The game reads up to an order with this ending, and gives each question the largest answer.
fn Team.serve_until(edit self, ending: Str) {
  loop {
    order = @game.receive("")
    if order.starts_with(`{"type":"ask"`) {
      number = order.cut_text(`,"body"`).0
      @game.send(number.replace("ask", "answer") + ",\"body\":\"{"x".repeat(largest)}\"}")
    }

    if order.ends_with(ending) { return }
  }
}

// Ann steps, and has to get every stop, with a string of `size` bytes.
fn Team.step(edit self, count: Int, size: Int) {
  ending = `"variables":{"s":"` + "x".repeat(size) + `"}}`
  for _ in 0..count {
    @ann.send(`{"id":1,"type":"step"}`)
    @serve_until(`{"type":"step"}`)
    @game.send(`{"type":"stopped","cause":"step",` + ending)
    if not @ann.skip_to("stopped").ends_with(ending) { panic("the stop has changed") }
  }
}

fn step_and_leave(take team: Team) {
  at = place("inn.ink", 2)
  team.ann.send(request("set", at))
  team.game.send(team.game.receive(about("set", at)).replace("set", "installed"))
  team.step(count: 6000, size: 20_000)
  _ = take team.ann
  _ = team.game.receive(about("clear", at))
  team.game.skip(1, "resume")
}

fn step_and_restart(take team: Team) {
  team.step(count: 6000, size: 20_000)
  _ = take team.game
  _ = team.ann.skip_to("game_left")
  _ = join_game()
}

fn step_through_large_stops(take team: Team) { team.step(count: 200, size: 1_000_000) }

// There's only memory for one of two idle tools. The later one stays, though it's 60 MB behind.
fn catch_up(take team: Team) {
  team.step(count: 20, size: 1_000_000)
  var late = join_tool()
  team.step(count: 60, size: 1_000_000)
  for _ in 0..=60 { _ = late.skip_to("stopped") }
}

// While a tool falls behind, each reload moves 14,000 breakpoints to places that don't fit.
fn reload_with_reasons(take team: Team) {
  var readers = List<Client>()
  for number in 0..14 {
    var reader = join_tool()
    for line in number * 1000 + 1..=number * 1000 + 1000 {
      reader.send(request("set", place("inn.ink", line), numbered_text(line)))
    }

    for _ in 0..1000 {
      misfit = `"unfit","reason":"` + "x".repeat(1000) + `"`
      team.game.send(team.game.skip_to("set").replace(`"set"`, misfit))
    }

    for _ in 0..1000 { _ = reader.skip_to("unfit") }
    readers.push(reader)
  }

  for round in 0..240 {
    if round % 20 == 0 {
      team.game.send(numbered_source("inn.ink", 15_000, shift: round / 20))
    }

    team.step(count: 1, size: 250_000)
    for edit reader in readers { _ = reader.skip_to("stopped") }
  }
}

// Each is a way for the idle tools to fall behind.
type Pile = small_stops | large_stops | answers | lists | replies

// What else they do, once they're behind.
type Habit = nothing | half_lines | stop_sending

// A tool that has been disconnected can't send any more.
fn Team.send_from_idle(edit self, text: Str) {
  for edit tool in @idle {
    tool.write(text) catch _ {}
  }
}

// A tool with these has a list of about 2 MB.
fn long_breakpoints() -> Text {
  options = member("text", "x".repeat(1000)) + member("when", "gold > 1".pad_end(1000))
  List
    .filled_by(1000, index => request("set", place("inn.ink", index + 1), options) + "\n")
    .join("")
}

// Gives each idle tool another 2 MB or so to keep.
fn Team.pile_up(edit self, pile: Pile, edit rng: random.Rng) {
  match pile {
    :small_stops => {
      size = 2000 + rng.below(20_000)
      @step(2_000_000 / size, size)
    }
    :large_stops => @step(count: 3, size: largest - rng.below(500_000))
    :answers => @send_from_idle((`{"id":1,"type":"ask","body":0}` + "\n").repeat(2))
    :lists => @send_from_idle(list + "\n")
    :replies => @send_from_idle("?\n".repeat(12_000))
  }
}

// Ann and the game do what takes the most memory, and have to get every line.
fn Team.work(edit self) {
  @ann.send(`{"id":1,"type":"ask","body":"` + "x".repeat(largest) + `"}`)
  @serve_until(`x"}`)
  _ = @ann.skip_to("answer")
  @ann.send(list)
  if @ann.skip_to("breakpoints").count(`"hits"`) != 1000 { panic("a breakpoint is missing") }
  @step(count: 1, size: largest)
}

// The idle tools are given more than all the memory, while the others work.
fn outlast_idle_tools(pile: Pile, habit: Habit, edit rng: random.Rng) {
  memory: Setting = if pile == :replies or rng.below(2) == 0 { "128M" } else { "200M" }
  idle_count = 4 + rng.below(12)
  Log.line("{idle_count} idle tools, with {pile} and {habit}")
  with_team(memory, idle_count, given => {
    var team = given
    team.ann.write(long_breakpoints())
    team.ann.skip(1000, "ok")
    if pile == :lists { team.send_from_idle(long_breakpoints()) }
    rounds = 120 / idle_count
    for round in 0..rounds {
      team.pile_up(pile, edit rng)
      if round == rounds / 3 { team.begin(habit) }
      team.work()
    }
  })
}

fn Team.begin(edit self, habit: Habit) {
  match habit {
    :nothing => {}
    :half_lines => @send_from_idle(" ".repeat(largest))
    :stop_sending => for tool in @idle { tool.stop_sending() }
  }
}

fn main() {
  timed("eight idle tools", () => with_team("400M", 8, step_and_leave))
  timed("six idle tools", () => with_team("200M", 6, step_and_restart))
  timed("four idle tools", () => with_team("256M", 4, step_through_large_stops))
  timed("a tool that catches up", () => with_team("200M", 1, catch_up))
  timed("the longest reasons", () => with_team("200M", 1, reload_with_reasons))

  var rng = random.new(1)
  for pile in Pile.all {
    for habit in Habit.all { outlast_idle_tools(pile, habit, edit rng) }
  }
}
