// Pausing, resuming and stepping, with several tools holding the game.
import tasks
import server/scenarios { close }
import ./lines {
  about, ann, bo, error, game_joined, game_left, gold, hit, hold, holders, let_go, ok, pause,
  paused, reached, request, resume, running, step, stopped, take_step,
}
import ./team { join_game, join_tool, receive, send, set, with_team }

with scenarios

test "the game resumes only when every holder has let go or disconnected" {
  with_team(() => {
    set("ann", 12)
    set("bo", 12)
    expect send("game", reached(12)) == []
    expect receive("ann") == [holders([ann, bo]), stopped(1, "breakpoint", 12, hit(1))]

    expect send("ann", let_go) == [ok, holders([bo])]
    expect send("ann", let_go) == [ok]
    expect receive("game") == []

    if each(true, false) { close("bo") } else { _ = send("bo", let_go) }
    expect receive("game") == [resume]
    expect receive("ann") == [holders([]), running]
  })
}

test "holders that let go and disconnect at the same time resume the game once" {
  with_team(() => {
    _ = join_tool("cy")
    tools = ["ann", "bo", "cy"]
    for tool in tools { set(tool, 12) }
    _ = send("game", reached(12))
    _ = simulate(only: [], () => tasks.map(tools, tool => {
      if tool == "cy" { close(tool) } else { _ = send(tool, let_go) }
    }))

    expect receive("game") == [resume]
  })
}

test "a tool sees someone else's stop, even if it joins later, and can hold it too" {
  with_team(() => {
    set("ann", 12)
    _ = send("game", reached(12, gold(3)))
    stop = stopped(1, "breakpoint", 12, gold(3))
    expect join_tool("cy")[1..] == [game_joined, holders([ann]), stop]
    expect send("bo", hold) == [holders([ann]), stop, ok, holders([ann, bo])]

    _ = send("ann", let_go)
    expect receive("game") == []
  })
}

test "a pause is sent once, and holds the game wherever it stops" {
  with_team(() => {
    expect send("ann", hold) == [ok, holders([ann])]
    _ = send("bo", hold)
    expect send("game", paused) == [pause]
    expect receive("bo") == [`{"type":"stopped","stop":1,"cause":"pause"}`]
  })
}

test "a stop that nobody wants any more is resumed, and no tool hears of it" {
  with_team(() => {
    set("ann", 12)
    for line in [request("clear", 12), hold, let_go] { _ = send("ann", line) }
    _ = receive("bo")
    expect send("game", each(reached(12), about("stopped", 7, `,"cause":"pause"`)))
      == [about("clear", 12), pause, resume]
    expect receive("ann") == [] and receive("bo") == []
  })
}

test "a late resume that names its stop doesn't let go of the next" {
  with_team(() => {
    set("ann", 12)
    _ = send("game", reached(12))
    first = `{"id":1,"type":"resume","stop":1}`
    _ = send("ann", first)
    expect send("game", reached(12)) == [resume]
    expect send("ann", first).last() == error("stale_stop", id: 1)
    expect receive("game") == []
  })
}

test "a step waits for the other holders, and only the stepper holds the next line" {
  with_team(() => {
    expect send("ann", take_step) == [error("not_stopped", id: 1)]
    set("ann", 12)
    set("bo", 12)
    _ = send("game", reached(12))
    _ = send("ann", take_step)
    expect receive("game") == []

    _ = send("bo", let_go)
    expect send("game", about("stopped", 13, `,"cause":"step"`)) == [step]
    expect receive("bo") == [holders([ann]), stopped(2, "step", 13)]

    // A step that its tool has walked away from isn't held.
    _ = send("ann", take_step)
    close("ann")
    expect send("game", about("stopped", 14, `,"cause":"step"`)) == [step, resume]
    expect receive("bo") == [holders([]), running]
  })
}

test "holds end with the run that they were on" {
  with_team(() => {
    set("ann", 12)
    _ = send("game", reached(12))
    _ = receive("ann")
    close("game")
    expect receive("ann") == [holders([]), game_left]
    expect send("ann", hold) == [error("no_game", id: 1)]
    expect join_game() == [about("set", 12), resume]
    expect join_tool("cy")[1..] == [game_joined]
  })
}
