// These tests run the real main on a simulated network and clock, and check the exact lines that
// cross the wire.
import shlex
import tasks
import server/scenarios { checkpoint, close, send_sigterm, wait, write_bytes }
import ./messages
import ./scenes/lines {
  a_room, about, ann, bo, brief, entry, error, game_hello, game_joined, game_left, gold, goodbye,
  hit, hold, holders, huge_string, jumped, jumping, let_go, list, listing, loading, now, ok, pause,
  reached, ready, reason, replacing, request, resume, running, source, step, stopped, take_step,
  text, tool_hello, v1, v2, v3, welcome,
}
import ./scenes/team {
  install, join_game, join_tool, receive, send, set, stop_for, with_relay, with_team, with_tools,
}

with scenarios

test "a shutdown says goodbye, and doesn't wait for a silent tool" {
  with_relay(() => {
    _ = join_tool("ann")
    since = checkpoint()
    send_sigterm()
    expect since.exit_codes() == [0]
    expect checkpoint().at - since.at < 1000
    expect receive("ann") == [goodbye("shutting_down"), "closed"]
  })
}

test "a text may have 1,000 bytes, counting its padding, and can't be blank" {
  with_team(() => {
    bad = each("", "  ", " \t\r", "x".repeat(1001), "x".pad_end(1001), "é".repeat(501))
    expect brief(send("ann", request("set", 2, text(bad))))
      == [error("bad_message", id: 1, detail: "…")]
    expect send("ann", request("set", 2, text("x".repeat(1000)))) == [ok]
  })
}

test "with no source, a breakpoint with a text stays on its line, and is listed as it was given" {
  with_team(() => {
    given = text("  {welcome}\r")
    set("ann", 2, given)
    _ = send("game", about("installed", 2))
    expect send("ann", list) == [about("installed", 2), listing([entry(2, "installed", given)])]
    _ = send("game", reached(2))
    expect receive("ann") == [holders([ann]), stopped(1, "breakpoint", 2, hit(1, at: 2))]
  })
}

test "breakpoints follow a reload with their counts, and the game stays held" {
  with_team(script: v1, () => {
    set("ann", 2, text(welcome) + `,"skip":1`)
    set("ann", 3, text(a_room))
    install([2, 3])
    expect receive("ann") == [about("installed", 2, now(2)), about("installed", 3, now(3))]
    expect send("game", reached(2)) == [resume]

    stop_for(["bo"])
    expect send("game", source(v2)) == [about("set", 4), about("clear", 2)]
    expect receive("ann") == [about("installed", 2, now(3))]
    expect send("ann", list)[0].ends_with(entry(3, "pending", text(a_room), now: now(4)) + "]}")
    install([4])
    expect receive("ann") == [about("installed", 3, now(4))]

    expect send("game", source(v2)) == [] and receive("ann") == [] and receive("bo") == []
    _ = send("bo", let_go)
    _ = receive("ann")
    expect send("game", reached(3)) == [resume]
    expect receive("ann") == [holders([ann]), stopped(2, "breakpoint", 3, hit(2, at: 2))]
  })
}

test "a breakpoint that lands nowhere is reported and kept, and several may land on one line" {
  with_team(script: v3, () => {
    expect send("ann", request("set", 2, text(welcome)))
      == [ok, about("unfit", 2, reason("text_gone"))]
    expect send("bo", request("set", 2, text("-> END")))
      == [ok, about("unfit", 2, reason("text_ambiguous"))]
    expect send("game", reached(2)) == [resume]

    expect send("bo", request("set", 3, text("-> END"))) == [ok]
    expect send("game", about("installed", 3)) == [about("set", 3)]
    expect receive("bo") == [about("installed", 3, now(3))]

    expect send("game", source(v1)) == [about("set", 2), about("set", 4), about("clear", 3)]
    install([2, 4])
    expect receive("ann") == [about("installed", 2, now(2))]
    expect receive("bo") == [about("installed", 2, now(4)), about("installed", 3, now(4))]

    expect send("game", reached(4)) == []
    expect receive("bo") == [holders([bo]), stopped(1, "breakpoint", 4, hit(1, at: 2))]
    entries = [2, 3].map(line => entry(line, "installed", text("-> END"), hits: 1, now: now(4)))
    expect send("bo", list) == [listing(entries)]
    expect send("bo", request("clear", 2)) == [ok] and receive("game") == []
  })
}

test "a breakpoint that has moved shares its place with one that hasn't" {
  with_team(script: v2, () => {
    expect send("ann", request("set", 2, text(welcome) + `,"when":"gold >= 10"`)) == [ok]
    expect send("bo", request("set", 3)) == [ok]
    expect send("game", about("unfit", 3, reason("no code"))) == [about("set", 3)]
    install([3])
    expect receive("ann")
      == [about("unfit", 2, now(3) + reason("no code")), about("installed", 2, now(3))]
    expect receive("bo") == [about("unfit", 3, reason("no code")), about("installed", 3)]

    expect send("game", reached(3, gold(3))) == []
    expect receive("bo") == [holders([bo]), stopped(1, "breakpoint", 3, gold(3) + hit(1))]
    close("bo")
    expect receive("game") == [resume]
    expect send("ann", request("set", 2, text(a_room))).last() == error("moved", id: 1)

    // One that's on its own line can be replaced by one that lands elsewhere.
    set("ann", 1)
    expect send("ann", request("set", 1, text(a_room))) == [ok]
    expect receive("game") == [about("set", 4), about("clear", 1)]
  })
}

test "a new breakpoint doesn't replace one that has moved away, unless it has the same text" {
  with_team(script: ["A", "B"], () => {
    set("ann", 2, text("B"))
    expect send("game", source(["N", "A", "B"])) == [about("set", 3), about("clear", 2)]
    install([3])
    _ = receive("ann")

    for more in [text("A"), ""] {
      expect send("ann", request("set", 2, more)) == [error("moved", id: 1)]
    }

    expect brief(send("ann", request("set", 2, `,"when":"gold >"`)))
      == [error("bad_condition", id: 1, detail: "…")]
    expect receive("game") == []
    expect send("ann", list) == [listing([entry(2, "installed", text("B"), now: now(3))])]

    expect send("ann", request("set", 2, text(" B ") + `,"skip":1`))
      == [ok, about("installed", 2, now(3))]
    expect send("bo", request("set", 2, text("A"))) == [ok]
    expect send("ann", request("clear", 2)) == [ok]
    expect send("ann", request("set", 2, text("A"))) == [ok]
  })
}

test "a new breakpoint replaces one that lands nowhere, or whose file has no source" {
  with_team(script: ["A", "B"], () => {
    set("ann", 2, text("B"))
    _ = send("game", source(["A", "C"]))
    expect send("ann", request("set", 2, text("C"))) == [about("unfit", 2, reason("text_gone")), ok]
    expect send("ann", list) == [listing([entry(2, "pending", text("C"), now: now(2))])]

    _ = send("game", source(["N", "A", "C"]))
    close("game")
    expect send("ann", request("set", 2, text("A"))) == [game_left, ok]
    expect send("ann", list) == [listing([entry(2, "pending", text("A"))])]
  })
}

test "sources leave with their game, and the next may send its own while it runs" {
  with_team(script: v2, () => {
    set("ann", 2, text(welcome))
    install([3])
    close("game")
    expect send("ann", list)
      == [about("installed", 2, now(3)), game_left, listing([entry(2, "pending", text(welcome))])]

    expect join_game() == [about("set", 2), resume]
    install([2])
    expect receive("ann") == [game_joined, about("installed", 2)]
    expect send("game", source(v1)) == [] and receive("ann") == [about("installed", 2, now(2))]
    expect send("game", source(v3)) == [about("clear", 2)]
    expect receive("ann") == [about("unfit", 2, reason("text_gone"))]
    expect brief(send("game", ready)) == [goodbye("bad_message", detail: "…"), "closed"]
  })
}

test "a game that loads its sources has every breakpoint where it lands before it runs" {
  with_tools(() => {
    expect send("ann", request("set", 2, text(welcome))) == [ok]
    expect send("bo", request("set", 2)) == [ok]
    expect join_game(loading) == [] and send("game", source(v2)) == []
    expect send("ann", list) == [listing([entry(2, "pending", text(welcome))])]
    expect send("bo", hold) == [error("no_game", id: 1)]

    expect send("game", ready) == [about("set", 2), about("set", 3), resume]
    install([2, 3])
    expect receive("ann") == [game_joined, about("installed", 2, now(3))]
    expect receive("bo") == [game_joined, about("installed", 2)]

    expect send("game", reached(3)) == []
    expect receive("ann") == [holders([ann]), stopped(1, "breakpoint", 3, hit(1, at: 2))]
    _ = send("ann", let_go)
    _ = receive("bo")
    expect send("game", reached(2)) == [resume]
    expect receive("bo") == [holders([bo]), stopped(2, "breakpoint", 2, hit(1))]

    expect send("ann", request("clear", 3)).last() == error("no_breakpoint", id: 1)
    expect send("ann", request("clear", 2)) == [ok] and receive("game") == [about("clear", 3)]
  })
}

test "a tool hears that its text is gone once the game is ready, and not if it leaves first" {
  with_tools(() => {
    _ = send("game", "{game_hello(loading)}\n{source(v3)}")
    expect send("ann", request("set", 2, text(welcome))) == [ok]
    if each(true, false) {
      expect send("game", ready) == [resume]
      expect receive("ann") == [game_joined, about("unfit", 2, reason("text_gone"))]
    } else {
      // The next game is already waiting when this one leaves.
      _ = write_bytes("next", "{game_hello(loading)}\n{ready}\n", 1ms)
      close("game")
      expect receive("next") == [about("set", 2), resume] and receive("ann") == [game_joined]
    }
  })
}

test "a loading game keeps others out or is replaced, and the tools hear of none of them" {
  with_tools(() => {
    _ = join_game(loading)
    expect send("second", `{"type":"game","name":"Copy"}`) == []
    wait(1s)
    expect receive("second") == [goodbye("game_running"), "closed"]

    expect send("third", game_hello(replacing + loading)) == []
    expect receive("game") == [goodbye("replaced"), "closed"]
    expect brief(send("third", reached(2))) == [goodbye("bad_message", detail: "…"), "closed"]
    expect receive("ann") == [] and receive("bo") == []
  })
}

test "a loading game ends the run that it replaces at once, and the counts when it's ready" {
  with_team(() => {
    set("ann", 12)
    _ = send("game", reached(12))
    _ = receive("ann")
    expect send("new", game_hello(replacing + loading)) == []
    expect send("ann", list) == [holders([]), game_left, listing([entry(12, "pending", hits: 1)])]
    expect send("new", ready) == [about("set", 12), resume]
    expect send("ann", list) == [game_joined, listing([entry(12, "pending")])]
  })
}

test "any line but a good source or ready disconnects a loading game" {
  with_tools(() => {
    _ = join_game(loading)
    line = each(
      about("installed", 2),
      list,
      `{"type":"answer","id":1,"body":NaN}`,
      `{"type":"ready","now":1}`,
      `{"type":"source","file":"inn.ink"}`,
      `{"type":"source","file":"","lines":[]}`,
      `{"type":"source","file":"inn.ink","lines":[1]}`,
      `{"type":"source","file":"inn.ink","lines":[],"size":0}`,
      source([huge_string()]),
    )
    is_long = line.size > messages.max_line_size
    last = if is_long { goodbye("too_long") } else { goodbye("bad_message", detail: "…") }
    expect brief(send("game", line)) == [last, "closed"]
    expect join_game() == [resume] and receive("ann") == [game_joined]
  })
}

test "at a stop that's held, a ready or a bad source is skipped, and the last source stays" {
  with_team(script: v2, () => {
    set("ann", 2, text(welcome))
    stop_for(["bo"])
    line = each(ready, `{"type":"source","file":"inn.ink","lines":null}`)
    expect brief(send("game", line)) == [error("bad_message", detail: "…")]
    expect send("ann", list) == [listing([entry(2, "pending", text(welcome), now: now(3))])]
    expect send("bo", let_go) == [ok, holders([]), running]
  })
}

test "a source for one file too many is refused, and the game stays, loading or held" {
  with_tools(() => {
    others = List.filled_by(1000, number => source(v1, "{number}.ink"))
    expect send("game", "{game_hello(loading)}\n{others.join("\n")}") == []
    expect send("game", source(v2)) == [error("too_many")] and send("game", ready) == [resume]
    expect send("ann", request("set", 2, text(welcome))) == [game_joined, ok]
    expect receive("game") == [about("set", 2)]

    stop_for(["bo"])
    expect send("game", source(v2)) == [error("too_many")]
    expect send("game", source(v2, "7.ink")) == []
    expect receive("ann") == [] and send("bo", let_go) == [ok, holders([]), running]
  })
}

test "a source that would pass 16 MiB is refused, and its breakpoints go back to their own lines" {
  with_tools(() => {
    _ = send("ann", request("set", 2, text(welcome)))
    lines = List.filled_by(15, number => source([], "{number}.ink").pad_end(1 << 20))
    last = source([], "last.ink").pad_end((1 << 20) - source(v2).size)
    _ = send("game", "{game_hello(loading)}\n{lines.join("\n")}\n{ready}")
    expect send("game", "{last}\n{source(v2)}") == [about("set", 3), about("clear", 2)]
    expect send("game", source(v2) + " ") == [error("too_many"), about("set", 2), about("clear", 3)]
  })
}

test "tools that set breakpoints while the game reloads end up on their words" {
  with_team(script: v1, () => {
    lines: List<(Text, Text)> = [
      ("ann", request("set", 2, text(welcome))),
      ("bo", request("set", 3, text(a_room))),
      ("game", source(v2)),
    ]
    replies = simulate(only: [], () => tasks.map(lines, ((name, line)) => send(name, line)))
    orders = replies[2] + receive("game")
    for line in 1..=5 {
      balance = orders.count(order => order == about("set", line))
        - orders.count(order => order == about("clear", line))
      expect balance == Int(line is 3 | 4)
    }

    install([3, 4])
    expect receive("ann") == [about("installed", 2, now(3))]
    expect receive("bo") == [about("installed", 3, now(4))]
  })
}

test "a jump moves the game, and its tool holds the new stop" {
  with_team(can_jump: true, () => {
    stop_for(["ann"], at: 5)
    expect send("ann", request("jump", 2)) == [ok, holders([]), running]
    expect receive("bo") == [holders([]), running]
    expect receive("game") == [about("jump", 2)]

    expect send("game", jumped(2, gold(3))) == []
    for tool in ["ann", "bo"] {
      expect receive(tool) == [holders([ann]), stopped(2, "jump", 2, gold(3))]
    }

    _ = send("ann", let_go)
    expect receive("game") == [resume]
  })
}

test "a jump to a line with breakpoints is no hit for any of them" {
  with_team(can_jump: true, () => {
    set("ann", 2, `,"skip":1`)
    set("bo", 2)
    install([2])
    stop_for(["ann"], at: 5)
    _ = send("ann", request("jump", 2))
    expect send("game", jumped(2)) == [about("jump", 2)]
    for tool in ["ann", "bo"] {
      expect receive(tool).last_items(2) == [holders([ann]), stopped(2, "jump", 2)]
      expect send(tool, list)[0].ends_with(`"hits":0}]}`)
    }

    _ = send("ann", let_go)
    expect send("game", reached(2)) == [resume]
    expect receive("ann") == [holders([bo]), stopped(3, "breakpoint", 2)]
    expect receive("bo")[2..] == [holders([bo]), stopped(3, "breakpoint", 2, hit(1))]
    for tool in ["ann", "bo"] { expect send(tool, list)[0].ends_with(`"hits":1}]}`) }
  })
}

test "a jump needs a place and the stop that it names, and one that's refused changes nothing" {
  with_tools(() => {
    expect send("ann", request("jump", 2)) == [error("not_stopped", id: 1)]
    _ = join_game(jumping)
    expect send("ann", request("jump", 2)) == [game_joined, error("not_stopped", id: 1)]

    stop_for(["ann"], at: 5)
    expect send("ann", request("jump", 2, `,"stop":2`)) == [error("stale_stop", id: 1)]
    for line in [`{"id":1,"type":"jump"}`, request("jump", 0)] {
      expect brief(send("ann", line)) == [error("bad_message", id: 1, detail: "…")]
    }

    expect receive("game") == [] and receive("bo") == []
    expect send("ann", request("jump", 2, `,"stop":1`)) == [ok, holders([]), running]
    expect receive("game") == [about("jump", 2)]
  })
}

test "a game that hasn't said that it can jump is never sent a jump" {
  with_team(can_jump: true, () => {
    close("game")
    _ = join_game(each("", `,"jumps":false`))
    _ = receive("ann")
    expect send("ann", request("jump", 2)) == [error("unsupported", id: 1)]

    stop_for(["ann"], at: 5)
    expect send("ann", request("jump", 2, each("", `,"stop":9`))) == [error("unsupported", id: 1)]
    expect brief(send("ann", request("jump", 0))) == [error("bad_message", id: 1, detail: "…")]
    expect send("ann", take_step) == [ok, holders([]), running]
    expect receive("game") == [step]
  })
}

test "a game that can't go there stops where it was, and a step then is just a step" {
  with_team(can_jump: true, () => {
    stop_for(["ann"], at: 5)
    _ = send("ann", request("jump", 99))
    expect send("game", jumped(5)) == [about("jump", 99)]
    expect send("ann", take_step)
      == [holders([ann]), stopped(2, "jump", 5), ok, holders([]), running]
    expect receive("game") == [step]
  })
}

test "a jump that its tool has walked away from isn't held" {
  with_team(can_jump: true, () => {
    stop_for(["ann"], at: 5)
    _ = send("ann", request("jump", 2))
    if each(true, false) { close("ann") } else { expect send("ann", let_go) == [ok] }
    expect send("game", jumped(2)) == [about("jump", 2), resume]
    expect receive("bo") == [holders([]), running]
  })
}

test "a jump ends with the run that it was on" {
  with_team(can_jump: true, () => {
    stop_for(["ann"], at: 5)
    _ = send("ann", request("jump", 2))
    close("game")
    expect send("next", game_hello(jumping)) == [resume]
    expect send("next", jumped(2)) == [resume]
    expect receive("ann") == [game_left, game_joined]
    expect receive("bo") == [holders([]), running, game_left, game_joined]
  })
}

test "a jump's place is passed on as it's given, though a breakpoint that was set there has moved" {
  with_tools(() => {
    _ = join_game(loading + jumping)
    _ = send("game", source(["== inn ==", "Rain falls.", welcome]))
    expect send("ann", request("jump", 2)) == [error("not_stopped", id: 1)]
    expect send("game", ready) == [resume]

    _ = send("ann", request("set", 2, text(welcome)))
    expect send("game", about("installed", 3)) == [about("set", 3)]
    expect send("game", reached(3)) == []
    _ = send("ann", request("jump", 2))
    expect receive("game") == [about("jump", 2)]
  })
}

test "a jump waits until the other holders have let go or disconnected" {
  with_team(can_jump: true, () => {
    stop_for(if each(true, false) { ["ann", "bo"][..] } else { ["bo"][..] }, at: 5)
    expect send("ann", request("jump", 2)).first() == ok
    expect receive("game") == []

    if each(true, false) { close("bo") } else { _ = send("bo", let_go) }
    expect send("game", jumped(2)) == [about("jump", 2)]
    expect receive("ann") == [holders([]), running, holders([ann]), stopped(2, "jump", 2)]
  })
}

test "a jump that's waiting is taken back by its tool's next move, its pause or its leaving" {
  with_team(can_jump: true, () => {
    stop_for(["ann", "bo"], at: 5)
    _ = send("ann", request("jump", 2))
    (lines, order): (Text?, Text) = each(
      (let_go, resume),
      (take_step, step),
      (request("jump", 3), about("jump", 3)),
      ("{hold}\n{let_go}", resume),
      (request("jump", 3, `,"stop":9`), about("jump", 2)),  // This one is refused.
      (none, resume),
    )
    if lines is some(sent) { _ = send("ann", sent) } else { close("ann") }
    expect receive("game") == []
    _ = send("bo", let_go)
    expect receive("game") == [order]
  })
}

test "a jump comes before a step, whichever was asked for first, and both tools hold the new stop" {
  with_team(can_jump: true, () => {
    stop_for(["ann", "bo"], at: 5)
    moves: List<(Text, Text)> = [("ann", request("jump", 2)), ("bo", take_step)]
    _ = simulate(only: [], () => tasks.map(moves, ((name, line)) => send(name, line)))
    expect send("game", jumped(2)) == [about("jump", 2)]
    expect receive("bo").last_items(2) == [holders([ann, bo]), stopped(2, "jump", 2)]
  })
}

test "the game gets the latest jump that hasn't been taken back, and no other then or later" {
  with_team(can_jump: true, () => {
    _ = join_tool("cy")
    stop_for(["cy"], at: 5)
    _ = send("ann", request("jump", 2))
    _ = send("bo", request("jump", 3))
    is_taken_back = each(true, false)
    if is_taken_back { _ = send("bo", let_go) }
    _ = send("cy", let_go)

    line = if is_taken_back { 2 } else { 3 }
    expect send("game", jumped(line)) == [about("jump", line)]
    expect receive("cy")
      == [if is_taken_back { holders([ann]) } else { holders([ann, bo]) }, stopped(2, "jump", line)]
    for tool in ["bo", "ann"] { _ = send(tool, let_go) }
    expect receive("game") == [resume]
  })
}

test "tools that jump at the same time move the game once" {
  with_team(can_jump: true, () => {
    stop_for(["ann", "bo"], at: 5)
    moves: List<(Text, Text)> = [("ann", request("jump", 2)), ("bo", request("jump", 3))]
    replies = simulate(only: [], () => tasks.map(moves, ((name, line)) => send(name, line)))
    is_ann_last = replies[0].first() == holders([ann])
    expect receive("game") == [about("jump", if is_ann_last { 2 } else { 3 })]
  })
}

test "a jump that's waiting isn't sent to the next game" {
  with_team(can_jump: true, () => {
    stop_for(["ann", "bo"], at: 5)
    _ = send("ann", request("jump", 2))
    close("game")
    _ = join_game(each("", jumping))
    stop_for(["bo"], at: 5)
    _ = send("bo", let_go)
    expect receive("game") == [resume]
  })
}

test "with TOKENS set, neither a tool nor a game joins without one" {
  arguments: List<Text> = ["--listen", "0.0.0.0:8090", "TOKENS=team:0123456789abcdef"]
  scenarios.run(main, settings: arguments, () => {
    token = `,"token":"0123456789abcdef"`
    expect join_game(token) == [resume]
    expect send("ann", tool_hello("ann", token)).last() == game_joined

    hello = each(`{"type":"tool","name":"eve"`, `{"type":"game","name":"Eve","replace":true`)
    expect send("eve", hello + each("}", `,"token":"0123456789abcdeX"}`, `,"token":""}`))
      == [goodbye("bad_token"), "closed"]
    expect receive("game") == [] and receive("ann") == []
  })
}

test "without TOKENS, it won't listen where other machines can connect" {
  scenarios.run(main, autostart: false, () => {
    result = scenarios.run_command("--listen {each("0.0.0.0", "[::]", "192.0.2.1")}:8090")
    expect result.exit_code == 2 and result.stderr.contains("set TOKENS")
  })
}

test "it won't start with a token of under 16 bytes, even on loopback" {
  scenarios.run(main, autostart: false, () => {
    tokens = each("", "ann:another-token-of-another-size,") + "team:0123456789abcde"
    result = scenarios.run_command("TOKENS={tokens} --listen {each("127.0.0.1", "0.0.0.0")}:8090")
    expect result.exit_code == 2 and result.stdout == ""
    expect result.stderr.contains("at least 16 bytes")
    expect not result.stderr.contains("0123456789") and not result.stderr.contains("another-token")
  })
}

// A token of `size` bytes. Its parts may be taken for a name, or be miscounted.
data DrawnToken { size: TokenSize, has_colon: Bool, has_accent: Bool, has_long_name: Bool }

type TokenSize = Int where 14 <= it <= 20

fn write_tokens(tokens: [DrawnToken], as_json: Bool) -> Text {
  var entries = List<Text>()
  for index, drawn in tokens {
    name = if drawn.has_long_name { "the-dialogue-team" } else { "bo" }
    start = "{index}{":".repeat(Int(drawn.has_colon))}{"é".repeat(Int(drawn.has_accent))}"
    padding = drawn.size - start.size
    entries.push(
      if as_json {
        "\"{start}{`\u0078`.repeat(padding)}\":\"{name}\""
      } else {
        "{name}:{start}{"x".repeat(padding)}"
      }
    )
  }

  if as_json { " \{{entries.join(",")}}" } else { entries.join(",") }
}

test "it starts exactly when every token has 16 bytes, however TOKENS is written" (
  tokens: [DrawnToken; 3],
  as_json: Bool,
) {
  scenarios.run(main, autostart: false, () => {
    setting = shlex.quote(write_tokens(tokens, as_json))
    process = scenarios.start_command("TOKENS={setting} --listen 127.0.0.1:8090")
    wait(1s)
    expect process.stdout().contains("listening") == tokens.all(token => token.size >= 16)
  })
}

// Returns all that a stranger and the team are sent, when this is the team's token.
fn lines_sent_with(token: Str) -> List<List<Text>> {
  var lines = List<List<Text>>()
  arguments: List<Text> = ["--listen", "0.0.0.0:8090", "TOKENS=team:{token}"]
  scenarios.run(main, settings: arguments, () => {
    since = checkpoint()
    member = ",\"token\":\"{token}\""
    lines.push(join_game(member))
    lines.push(send("ann", tool_hello("ann", member)))
    lines.push(send("typo", `{"type":"tool","nmae":"bo"` + member + "}"))
    for number, guess in ["", `,"token":"0123"`, `,"token":"0123456789abcdeX"`, `,"token":7`] {
      lines.push(send("eve{number}", tool_hello("eve", guess)))
    }

    lines.push(send("ann", hold))
    lines.push(receive("game"))
    expect since.places_reached(token) == []
  })

  lines
}

test "nothing that's sent depends on the token, and it isn't logged" {
  lines = lines_sent_with("0123456789abcdef")
  expect lines.last() == [pause]
  expect lines == lines_sent_with("another-token-of-another-size")
}
