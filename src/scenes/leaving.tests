// Clients that stop reading, or whose connections end while memory is short.
import runtime
import sim
import tasks
import server/scenarios { checkpoint, close, send_sigterm, wait }
import ../messages
import ./lines { about, let_go, list, ok, reached, resume }
import ./team {
  Situation, bring_about, exchange, join_tool, receive, send, set, stop_for, with_team,
}

with scenarios

test "a holder that stops reading delays nobody, and in the end is disconnected" {
  with_team(() => {
    set("ann", 12)
    _ = send("game", reached(12, `,"variables":"` + "x".repeat(200_000) + `"`))
    expect receive("bo").size == 2
    expect send("bo", let_go) == [ok]
    expect receive("game") == []

    wait(3m)
    expect receive("game") == [about("clear", 12), resume]
  })
}

test "a tool that stops reading is disconnected, however far it has got with a line" {
  with_team(() => {
    set("bo", 12)
    limit = messages.max_line_size
    _ = exchange("ann", "x".repeat(each(0, 1, limit, limit + 1, limit + 100, 2 * limit + 100)))
    _ = send("game", reached(12, `,"variables":"` + "x".repeat(200_000) + `"`))
    _ = receive("bo")
    wait(3m)
    expect receive("ann").last() == "closed"
  })
}

test "a holder that closes while memory is short still lets go" {
  sim.allow_panics(1000)  // That's how a change is refused.
  with_team(() => {
    stop_for(["bo"])
    set("bo", 2)
    runtime.simulate_memory_shortage(true)
    close("bo")
    wait(1m)
    runtime.simulate_memory_shortage(false)
    wait(1s)
    expect receive("game") == [about("clear", 2), resume]
  })
}

test "a client that can't leave yet doesn't hold up a shutdown" {
  sim.allow_panics(1000)
  with_team(() => {
    stop_for(["bo"])
    runtime.simulate_memory_shortage(true)
    close("bo")
    wait(10s)
    since = checkpoint()
    send_sigterm()
    expect since.exit_codes() == [0]
    expect checkpoint().at - since.at < 1000
  })
}

// A client's connection ends because it closes, or because there's no memory for its line.
type Exit = stays | closes | is_stopped

// Returns what the client reads meanwhile.
fn exit_from(client: Str, exit: Exit) -> List<Text> {
  match exit {
    :stays => []
    :closes => {
      close(client)
      []
    }
    :is_stopped => send(client, if client == "game" { "?" } else { list })
  }
}

// Returns what a new tool and a new game find, once Ann, Bo and the game have had these exits.
fn found_after(exits: [Exit], situation: Situation, is_short: Bool) -> List<List<Text>> {
  var lines = List<List<Text>>()
  with_team(() => {
    set("ann", 2)
    set("bo", 3)
    bring_about(situation)
    _ = receive("bo")

    runtime.simulate_memory_shortage(is_short)
    clients = ["ann", "bo", "game"]
    early = tasks.map_index(3, index => exit_from(clients[index], exits[index]))
    wait(10s)
    runtime.simulate_memory_shortage(false)
    wait(1s)

    for index, client in clients {
      if exits[index] == :is_stopped {
        expect early[index].has("closed") or receive(client).has("closed")
      }
    }

    if exits[2] == :stays { lines.push(receive("game").sorted()) }
    lines.push(join_tool("cy"))
    lines.push(send("next", `{"type":"game","name":"Next"}`))
    wait(3s)
    lines.push(receive("next"))
  })

  lines
}

test "however connections end, and however short memory is, their clients leave as if they'd closed" {
  sim.allow_panics(1000)
  exits = [each(Exit.all), each(Exit.all), each(Exit.all)]
  situation = each(Situation.all)
  closings = exits.map(exit => if exit == :stays { exit } else { Exit.closes })
  expect found_after(exits, situation, is_short: true)
    == found_after(closings, situation, is_short: false)
}
