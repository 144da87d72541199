// A game that sends its sources before it joins.
import server/scenarios { close, wait, write_bytes }
import ../messages
import ./lines {
  about, ann, bo, brief, entry, error, game_hello, game_joined, game_left, goodbye, hit, hold,
  holders, huge_string, let_go, list, listing, loading, now, ok, reached, ready, reason, replacing,
  request, resume, source, stopped, text, v2, v3, welcome,
}
import ./team { install, join_game, receive, send, set, with_team, with_tools }

with scenarios

test "a game that loads its sources has every breakpoint where it lands before it runs" {
  with_tools(() => {
    expect send("ann", request("set", 2, text(welcome))) == [ok]
    expect send("bo", request("set", 2)) == [ok]
    expect join_game(loading) == [] and send("game", source(v2)) == []
    expect send("ann", list) == [listing([entry(2, "pending", text(welcome))])]
    expect send("bo", hold) == [error("no_game", id: 1)]

    expect send("game", ready) == [about("set", 2), about("set", 3), resume]
    install([2, 3])
    expect receive("ann") == [game_joined, about("installed", 2, now(3))]
    expect receive("bo") == [game_joined, about("installed", 2)]

    expect send("game", reached(3)) == []
    expect receive("ann") == [holders([ann]), stopped(1, "breakpoint", 3, hit(1, at: 2))]
    _ = send("ann", let_go)
    _ = receive("bo")
    expect send("game", reached(2)) == [resume]
    expect receive("bo") == [holders([bo]), stopped(2, "breakpoint", 2, hit(1))]

    expect send("ann", request("clear", 3)).last() == error("no_breakpoint", id: 1)
    expect send("ann", request("clear", 2)) == [ok] and receive("game") == [about("clear", 3)]
  })
}

test "a tool hears that its text is gone once the game is ready, and not if it leaves first" {
  with_tools(() => {
    _ = send("game", "{game_hello(loading)}\n{source(v3)}")
    expect send("ann", request("set", 2, text(welcome))) == [ok]
    if each(true, false) {
      expect send("game", ready) == [resume]
      expect receive("ann") == [game_joined, about("unfit", 2, reason("text_gone"))]
    } else {
      // The next game is already waiting when this one leaves.
      _ = write_bytes("next", "{game_hello(loading)}\n{ready}\n", 1ms)
      close("game")
      expect receive("next") == [about("set", 2), resume] and receive("ann") == [game_joined]
    }
  })
}

test "a loading game keeps others out or is replaced, and the tools hear of none of them" {
  with_tools(() => {
    _ = join_game(loading)
    expect send("second", `{"type":"game","name":"Copy"}`) == []
    wait(1s)
    expect receive("second") == [goodbye("game_running"), "closed"]

    expect send("third", game_hello(replacing + loading)) == []
    expect receive("game") == [goodbye("replaced"), "closed"]
    expect brief(send("third", reached(2))) == [goodbye("bad_message", detail: "…"), "closed"]
    expect receive("ann") == [] and receive("bo") == []
  })
}

test "a loading game ends the run that it replaces at once, and the counts when it's ready" {
  with_team(() => {
    set("ann", 12)
    _ = send("game", reached(12))
    _ = receive("ann")
    expect send("new", game_hello(replacing + loading)) == []
    expect send("ann", list) == [holders([]), game_left, listing([entry(12, "pending", hits: 1)])]
    expect send("new", ready) == [about("set", 12), resume]
    expect send("ann", list) == [game_joined, listing([entry(12, "pending")])]
  })
}

test "any line but a good source or ready disconnects a loading game" {
  with_tools(() => {
    _ = join_game(loading)
    line = each(
      about("installed", 2),
      list,
      `{"type":"answer","id":1,"body":NaN}`,
      `{"type":"ready","now":1}`,
      `{"type":"source","file":"inn.ink"}`,
      `{"type":"source","file":"","lines":[]}`,
      `{"type":"source","file":"inn.ink","lines":[1]}`,
      `{"type":"source","file":"inn.ink","lines":[],"size":0}`,
      source([huge_string()]),
    )
    is_long = line.size > messages.max_line_size
    last = if is_long { goodbye("too_long") } else { goodbye("bad_message", detail: "…") }
    expect brief(send("game", line)) == [last, "closed"]
    expect join_game() == [resume] and receive("ann") == [game_joined]
  })
}
