// Breakpoints that follow their text, and the sources that they follow it through.
import tasks
import server/scenarios { close }
import ./lines {
  a_room, about, ann, bo, brief, entry, error, game_hello, game_joined, game_left, gold, goodbye,
  hit, holders, let_go, list, listing, loading, now, ok, reached, ready, reason, request, resume,
  running, source, stopped, text, v1, v2, v3, welcome,
}
import ./team { install, join_game, receive, send, set, stop_for, with_team, with_tools }

with scenarios

test "a text may have 1,000 bytes, counting its padding, and can't be blank" {
  with_team(() => {
    bad = each("", "  ", " \t\r", "x".repeat(1001), "x".pad_end(1001), "é".repeat(501))
    expect brief(send("ann", request("set", 2, text(bad))))
      == [error("bad_message", id: 1, detail: "…")]
    expect send("ann", request("set", 2, text("x".repeat(1000)))) == [ok]
  })
}

test "with no source, a breakpoint with a text stays on its line, and is listed as it was given" {
  with_team(() => {
    given = text("  {welcome}\r")
    set("ann", 2, given)
    _ = send("game", about("installed", 2))
    expect send("ann", list) == [about("installed", 2), listing([entry(2, "installed", given)])]
    _ = send("game", reached(2))
    expect receive("ann") == [holders([ann]), stopped(1, "breakpoint", 2, hit(1, at: 2))]
  })
}

test "breakpoints follow a reload with their counts, and the game stays held" {
  with_team(script: v1, () => {
    set("ann", 2, text(welcome) + `,"skip":1`)
    set("ann", 3, text(a_room))
    install([2, 3])
    expect receive("ann") == [about("installed", 2, now(2)), about("installed", 3, now(3))]
    expect send("game", reached(2)) == [resume]

    stop_for(["bo"])
    expect send("game", source(v2)) == [about("set", 4), about("clear", 2)]
    expect receive("ann") == [about("installed", 2, now(3))]
    expect send("ann", list)[0].ends_with(entry(3, "pending", text(a_room), now: now(4)) + "]}")
    install([4])
    expect receive("ann") == [about("installed", 3, now(4))]

    expect send("game", source(v2)) == [] and receive("ann") == [] and receive("bo") == []
    _ = send("bo", let_go)
    _ = receive("ann")
    expect send("game", reached(3)) == [resume]
    expect receive("ann") == [holders([ann]), stopped(2, "breakpoint", 3, hit(2, at: 2))]
  })
}

test "a breakpoint that lands nowhere is reported and kept, and several may land on one line" {
  with_team(script: v3, () => {
    expect send("ann", request("set", 2, text(welcome)))
      == [ok, about("unfit", 2, reason("text_gone"))]
    expect send("bo", request("set", 2, text("-> END")))
      == [ok, about("unfit", 2, reason("text_ambiguous"))]
    expect send("game", reached(2)) == [resume]

    expect send("bo", request("set", 3, text("-> END"))) == [ok]
    expect send("game", about("installed", 3)) == [about("set", 3)]
    expect receive("bo") == [about("installed", 3, now(3))]

    expect send("game", source(v1)) == [about("set", 2), about("set", 4), about("clear", 3)]
    install([2, 4])
    expect receive("ann") == [about("installed", 2, now(2))]
    expect receive("bo") == [about("installed", 2, now(4)), about("installed", 3, now(4))]

    expect send("game", reached(4)) == []
    expect receive("bo") == [holders([bo]), stopped(1, "breakpoint", 4, hit(1, at: 2))]
    entries = [2, 3].map(line => entry(line, "installed", text("-> END"), hits: 1, now: now(4)))
    expect send("bo", list) == [listing(entries)]
    expect send("bo", request("clear", 2)) == [ok] and receive("game") == []
  })
}

test "a breakpoint whose line is reworded goes to the only other line with its text" {
  with_team(script: ["A", "Bye.", "C", "Bye."], () => {
    set("ann", 2, text("Bye."))
    install([2])
    _ = receive("ann")
    expect send("game", source(["A", "Farewell.", "C", "Bye."]))
      == [about("set", 4), about("clear", 2)]
    install([4])
    expect receive("ann") == [about("installed", 2, now(4))]
  })
}

test "a breakpoint that has moved shares its place with one that hasn't" {
  with_team(script: v2, () => {
    expect send("ann", request("set", 2, text(welcome) + `,"when":"gold >= 10"`)) == [ok]
    expect send("bo", request("set", 3)) == [ok]
    expect send("game", about("unfit", 3, reason("no code"))) == [about("set", 3)]
    install([3])
    expect receive("ann")
      == [about("unfit", 2, now(3) + reason("no code")), about("installed", 2, now(3))]
    expect receive("bo") == [about("unfit", 3, reason("no code")), about("installed", 3)]

    expect send("game", reached(3, gold(3))) == []
    expect receive("bo") == [holders([bo]), stopped(1, "breakpoint", 3, gold(3) + hit(1))]
    close("bo")
    expect receive("game") == [resume]
    expect send("ann", request("set", 2, text(a_room))).last() == error("moved", id: 1)

    // One that's on its own line can be replaced by one that lands elsewhere.
    set("ann", 1)
    expect send("ann", request("set", 1, text(a_room))) == [ok]
    expect receive("game") == [about("set", 4), about("clear", 1)]
  })
}

test "a new breakpoint doesn't replace one that has moved away, unless it has the same text" {
  with_team(script: ["A", "B"], () => {
    set("ann", 2, text("B"))
    expect send("game", source(["N", "A", "B"])) == [about("set", 3), about("clear", 2)]
    install([3])
    _ = receive("ann")

    for more in [text("A"), ""] {
      expect send("ann", request("set", 2, more)) == [error("moved", id: 1)]
    }

    expect brief(send("ann", request("set", 2, `,"when":"gold >"`)))
      == [error("bad_condition", id: 1, detail: "…")]
    expect receive("game") == []
    expect send("ann", list) == [listing([entry(2, "installed", text("B"), now: now(3))])]

    expect send("ann", request("set", 2, text(" B ") + `,"skip":1`))
      == [ok, about("installed", 2, now(3))]
    expect send("bo", request("set", 2, text("A"))) == [ok]
    expect send("ann", request("clear", 2)) == [ok]
    expect send("ann", request("set", 2, text("A"))) == [ok]
  })
}

test "a new breakpoint replaces one that lands nowhere, or whose file has no source" {
  with_team(script: ["A", "B"], () => {
    set("ann", 2, text("B"))
    _ = send("game", source(["A", "C"]))
    expect send("ann", request("set", 2, text("C"))) == [about("unfit", 2, reason("text_gone")), ok]
    expect send("ann", list) == [listing([entry(2, "pending", text("C"), now: now(2))])]

    _ = send("game", source(["N", "A", "C"]))
    close("game")
    expect send("ann", request("set", 2, text("A"))) == [game_left, ok]
    expect send("ann", list) == [listing([entry(2, "pending", text("A"))])]
  })
}

test "sources leave with their game, and the next may send its own while it runs" {
  with_team(script: v2, () => {
    set("ann", 2, text(welcome))
    install([3])
    close("game")
    expect send("ann", list)
      == [about("installed", 2, now(3)), game_left, listing([entry(2, "pending", text(welcome))])]

    expect join_game() == [about("set", 2), resume]
    install([2])
    expect receive("ann") == [game_joined, about("installed", 2)]
    expect send("game", source(v1)) == [] and receive("ann") == [about("installed", 2, now(2))]
    expect send("game", source(v3)) == [about("clear", 2)]
    expect receive("ann") == [about("unfit", 2, reason("text_gone"))]
    expect brief(send("game", ready)) == [goodbye("bad_message", detail: "…"), "closed"]
  })
}

test "tools that set breakpoints while the game reloads end up on their words" {
  with_team(script: v1, () => {
    lines: List<(Text, Text)> = [
      ("ann", request("set", 2, text(welcome))),
      ("bo", request("set", 3, text(a_room))),
      ("game", source(v2)),
    ]
    replies = simulate(only: [], () => tasks.map(lines, ((name, line)) => send(name, line)))
    orders = replies[2] + receive("game")
    for line in 1..=5 {
      balance = orders.count(order => order == about("set", line))
        - orders.count(order => order == about("clear", line))
      expect balance == Int(line is 3 | 4)
    }

    install([3, 4])
    expect receive("ann") == [about("installed", 2, now(3))]
    expect receive("bo") == [about("installed", 3, now(4))]
  })
}

test "at a stop that's held, a ready or a bad source is skipped, and the last source stays" {
  with_team(script: v2, () => {
    set("ann", 2, text(welcome))
    stop_for(["bo"])
    line = each(ready, `{"type":"source","file":"inn.ink","lines":null}`)
    expect brief(send("game", line)) == [error("bad_message", detail: "…")]
    expect send("ann", list) == [listing([entry(2, "pending", text(welcome), now: now(3))])]
    expect send("bo", let_go) == [ok, holders([]), running]
  })
}

test "at a stop that's held, a source of over 1 MiB is skipped, and only the game is told" {
  with_team(script: ["A", "B"], () => {
    set("ann", 2, text("B"))
    install([2])
    stop_for(["ann"])
    expect send("game", source(["N", "A", "B", "x".repeat(1 << 20)])) == [error("too_long")]
    expect receive("ann") == []
    expect send("ann", list) == [listing([entry(2, "installed", text("B"), now: now(2))])]
    _ = send("ann", let_go)
    expect receive("game") == [resume]
  })
}

test "a source for one file too many is refused, and the game stays, loading or held" {
  with_tools(() => {
    others = List.filled_by(1000, number => source(v1, "{number}.ink"))
    expect send("game", "{game_hello(loading)}\n{others.join("\n")}") == []
    expect send("game", source(v2)) == [error("too_many")] and send("game", ready) == [resume]
    expect send("ann", request("set", 2, text(welcome))) == [game_joined, ok]
    expect receive("game") == [about("set", 2)]

    stop_for(["bo"])
    expect send("game", source(v2)) == [error("too_many")]
    expect send("game", source(v2, "7.ink")) == []
    expect receive("ann") == [] and send("bo", let_go) == [ok, holders([]), running]
  })
}

test "a source that would pass 16 MiB is refused, and its breakpoints go back to their own lines" {
  with_tools(() => {
    _ = send("ann", request("set", 2, text(welcome)))
    lines = List.filled_by(15, number => source([], "{number}.ink").pad_end(1 << 20))
    last = source([], "last.ink").pad_end((1 << 20) - source(v2).size)
    _ = send("game", "{game_hello(loading)}\n{lines.join("\n")}\n{ready}")
    expect send("game", "{last}\n{source(v2)}") == [about("set", 3), about("clear", 2)]
    expect send("game", source(v2) + " ") == [error("too_many"), about("set", 2), about("clear", 3)]
  })
}
