// Sending a stopped game straight to a line.
import tasks
import server/scenarios { close }
import ./lines {
  about, ann, bo, brief, error, game_hello, game_joined, game_left, gold, hit, hold, holders,
  jumped, jumping, let_go, list, loading, ok, paused, reached, ready, request, resume, running,
  source, step, stopped, take_step, text, welcome,
}
import ./team { install, join_game, join_tool, receive, send, set, stop_for, with_team, with_tools }

with scenarios

test "a jump moves the game, and its tool holds the new stop" {
  with_team(can_jump: true, () => {
    stop_for(["ann"], at: 5)
    expect send("ann", request("jump", 2)) == [ok, holders([]), running]
    expect receive("bo") == [holders([]), running]
    expect receive("game") == [about("jump", 2)]

    expect send("game", jumped(2, gold(3))) == []
    for tool in ["ann", "bo"] {
      expect receive(tool) == [holders([ann]), stopped(2, "jump", 2, gold(3))]
    }

    _ = send("ann", let_go)
    expect receive("game") == [resume]
  })
}

test "a jump to a line with breakpoints is no hit for any of them" {
  with_team(can_jump: true, () => {
    set("ann", 2, `,"skip":1`)
    set("bo", 2)
    install([2])
    stop_for(["ann"], at: 5)
    _ = send("ann", request("jump", 2))
    expect send("game", jumped(2)) == [about("jump", 2)]
    for tool in ["ann", "bo"] {
      expect receive(tool).last_items(2) == [holders([ann]), stopped(2, "jump", 2)]
      expect send(tool, list)[0].ends_with(`"hits":0}]}`)
    }

    _ = send("ann", let_go)
    expect send("game", reached(2)) == [resume]
    expect receive("ann") == [holders([bo]), stopped(3, "breakpoint", 2)]
    expect receive("bo")[2..] == [holders([bo]), stopped(3, "breakpoint", 2, hit(1))]
    for tool in ["ann", "bo"] { expect send(tool, list)[0].ends_with(`"hits":1}]}`) }
  })
}

test "a jump needs a place and the stop that it names, and one that's refused changes nothing" {
  with_tools(() => {
    expect send("ann", request("jump", 2)) == [error("not_stopped", id: 1)]
    _ = join_game(jumping)
    expect send("ann", request("jump", 2)) == [game_joined, error("not_stopped", id: 1)]

    stop_for(["ann"], at: 5)
    expect send("ann", request("jump", 2, `,"stop":2`)) == [error("stale_stop", id: 1)]
    for line in [`{"id":1,"type":"jump"}`, request("jump", 0)] {
      expect brief(send("ann", line)) == [error("bad_message", id: 1, detail: "…")]
    }

    expect receive("game") == [] and receive("bo") == []
    expect send("ann", request("jump", 2, `,"stop":1`)) == [ok, holders([]), running]
    expect receive("game") == [about("jump", 2)]
  })
}

test "a game that hasn't said that it can jump is never sent a jump" {
  with_team(can_jump: true, () => {
    close("game")
    _ = join_game(each("", `,"jumps":false`))
    _ = receive("ann")
    expect send("ann", request("jump", 2)) == [error("unsupported", id: 1)]

    stop_for(["ann"], at: 5)
    expect send("ann", request("jump", 2, each("", `,"stop":9`))) == [error("unsupported", id: 1)]
    expect brief(send("ann", request("jump", 0))) == [error("bad_message", id: 1, detail: "…")]
    expect send("ann", take_step) == [ok, holders([]), running]
    expect receive("game") == [step]
  })
}

test "a game that can't go there stops where it was, and a step then is just a step" {
  with_team(can_jump: true, () => {
    stop_for(["ann"], at: 5)
    _ = send("ann", request("jump", 99))
    expect send("game", jumped(5)) == [about("jump", 99)]
    expect send("ann", take_step)
      == [holders([ann]), stopped(2, "jump", 5), ok, holders([]), running]
    expect receive("game") == [step]
  })
}

test "a jump that its tool has walked away from isn't held" {
  with_team(can_jump: true, () => {
    stop_for(["ann"], at: 5)
    _ = send("ann", request("jump", 2))
    if each(true, false) { close("ann") } else { expect send("ann", let_go) == [ok] }
    expect send("game", jumped(2)) == [about("jump", 2), resume]
    expect receive("bo") == [holders([]), running]
  })
}

test "a jump ends with the run that it was on" {
  with_team(can_jump: true, () => {
    stop_for(["ann"], at: 5)
    _ = send("ann", request("jump", 2))
    close("game")
    expect send("next", game_hello(jumping)) == [resume]
    expect send("next", jumped(2)) == [resume]
    expect receive("ann") == [game_left, game_joined]
    expect receive("bo") == [holders([]), running, game_left, game_joined]
  })
}

test "a jump's place is passed on as it's given, though a breakpoint that was set there has moved" {
  with_tools(() => {
    _ = join_game(loading + jumping)
    _ = send("game", source(["== inn ==", "Rain falls.", welcome]))
    expect send("ann", request("jump", 2)) == [error("not_stopped", id: 1)]
    expect send("game", ready) == [resume]

    _ = send("ann", request("set", 2, text(welcome)))
    expect send("game", about("installed", 3)) == [about("set", 3)]
    expect send("game", reached(3)) == []
    _ = send("ann", request("jump", 2))
    expect receive("game") == [about("jump", 2)]
  })
}

test "a jump waits until the other holders have let go or disconnected" {
  with_team(can_jump: true, () => {
    stop_for(if each(true, false) { ["ann", "bo"][..] } else { ["bo"][..] }, at: 5)
    expect send("ann", request("jump", 2)).first() == ok
    expect receive("game") == []

    if each(true, false) { close("bo") } else { _ = send("bo", let_go) }
    expect send("game", jumped(2)) == [about("jump", 2)]
    expect receive("ann") == [holders([]), running, holders([ann]), stopped(2, "jump", 2)]
  })
}

test "a jump that's waiting is taken back by its tool's next step, jump or resume, its pause or its leaving" {
  with_team(can_jump: true, () => {
    stop_for(["ann", "bo"], at: 5)
    _ = send("ann", request("jump", 2))
    (lines, order): (Text?, Text) = each(
      (let_go, resume),
      (take_step, step),
      (request("jump", 3), about("jump", 3)),
      ("{hold}\n{let_go}", resume),
      (request("jump", 3, `,"stop":9`), about("jump", 2)),  // This one is refused.
      (none, resume),
    )
    if lines is some(sent) { _ = send("ann", sent) } else { close("ann") }
    expect receive("game") == []
    _ = send("bo", let_go)
    expect receive("game") == [order]
  })
}

test "a jump that's waiting keeps its line number, though the script is reloaded" {
  with_team(script: ["A", "B", "C"], can_jump: true, () => {
    stop_for(["ann", "bo"])
    _ = send("ann", request("jump", 2))
    expect send("game", source(["N", "A", "B", "C"])) == []
    _ = send("bo", let_go)
    expect receive("game") == [about("jump", 2)]
  })
}

test "a jump that's waiting is taken back by a second stop" {
  with_team(can_jump: true, () => {
    stop_for(["ann", "bo"])
    _ = send("ann", request("jump", 2))
    expect send("game", paused) == []
    expect receive("ann") == [holders([ann, bo]), `{"type":"stopped","stop":2,"cause":"pause"}`]
    _ = send("bo", let_go)
    expect receive("game") == []
    _ = send("ann", let_go)
    expect receive("game") == [resume]
  })
}

test "a jump comes before a step, whichever was asked for first, and both tools hold the new stop" {
  with_team(can_jump: true, () => {
    stop_for(["ann", "bo"], at: 5)
    requests: List<(Text, Text)> = [("ann", request("jump", 2)), ("bo", take_step)]
    _ = simulate(only: [], () => tasks.map(requests, ((name, line)) => send(name, line)))
    expect send("game", jumped(2)) == [about("jump", 2)]
    expect receive("bo").last_items(2) == [holders([ann, bo]), stopped(2, "jump", 2)]
  })
}

test "the game gets the latest jump that hasn't been taken back, and no other then or later" {
  with_team(can_jump: true, () => {
    _ = join_tool("cy")
    stop_for(["cy"], at: 5)
    _ = send("ann", request("jump", 2))
    _ = send("bo", request("jump", 3))
    is_taken_back = each(true, false)
    if is_taken_back { _ = send("bo", let_go) }
    _ = send("cy", let_go)

    line = if is_taken_back { 2 } else { 3 }
    expect send("game", jumped(line)) == [about("jump", line)]
    expect receive("cy")
      == [if is_taken_back { holders([ann]) } else { holders([ann, bo]) }, stopped(2, "jump", line)]
    for tool in ["bo", "ann"] { _ = send(tool, let_go) }
    expect receive("game") == [resume]
  })
}

test "tools that jump at the same time move the game once" {
  with_team(can_jump: true, () => {
    stop_for(["ann", "bo"], at: 5)
    requests: List<(Text, Text)> = [("ann", request("jump", 2)), ("bo", request("jump", 3))]
    replies = simulate(only: [], () => tasks.map(requests, ((name, line)) => send(name, line)))
    is_ann_last = replies[0].first() == holders([ann])
    expect receive("game") == [about("jump", if is_ann_last { 2 } else { 3 })]
  })
}

test "a jump that's waiting isn't sent to the next game" {
  with_team(can_jump: true, () => {
    stop_for(["ann", "bo"], at: 5)
    _ = send("ann", request("jump", 2))
    close("game")
    _ = join_game(each("", jumping))
    stop_for(["bo"], at: 5)
    _ = send("bo", let_go)
    expect receive("game") == [resume]
  })
}
